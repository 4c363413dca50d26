import ./job_file
import ./samples { place }

// The shares of three pens that each hold 100.
fn shares_of(pen_counts: List<Size>, head: Int, margin_percent: Size) -> List<Size> {
  job = job_file.parse("pen A 100\npen B 100\npen C 100")
  pens = ["A", "B", "C"].map(name => place(name, job))
  job.shares(Muster { pens, pen_counts }, head, margin_percent)
}

test "a muster's pen has its count and its margin, rounded down, or its capacity" {
  expect shares_of([70, 1, 100], 171, 0) == [70, 1, 100]
  expect shares_of([70, 70, 10], 165, 10) == [77, 77, 11]
  expect shares_of([19, 19, 19], 63, 10) == [23, 20, 20]
  expect shares_of([100, 40, 10], 165, 10) == [100, 54, 11]
}

test "a muster's head beyond its pens' own shares go in the pens in order, as each has room" {
  expect shares_of([90, 10, 100], 220, 10) == [100, 20, 100]
  expect shares_of([100, 60, 1], 242, 50) == [100, 100, 42]
  expect shares_of([100, 60, 1], 322, 100) == [100, 100, 100]
}
