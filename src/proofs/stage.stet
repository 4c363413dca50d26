// Terms and lemmas that only the proofs in stage.stet use.
part of stage

// A muster's pen has its share of the head, and lists the muster's groups.
spec fn Stage.has_share(self, yards: Yards, muster: Muster, at: Size) -> Bool {
  pen = muster.pens.get(at) else return false
  head = @stock.heads.get(pen) else return false
  pen > ramp
    and head == min(overflow(yards, muster, @on_hand, at), capacity(yards, pen))
    and (head == 0 or @groups.get(pen) == muster.groups)
}
