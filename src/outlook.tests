import ./job_file

fn outlook_of(herd: Str) -> Outlook {
  job = job_file.parse("""
    margin 10%
    pen Yard 500 water
    pen Near 500 water
    pen Far 500 water
    pen Side 500 water
    lane gate Yard Near Far
    lane left Near
    lane right Side Yard
    {herd}
    """)
  catalog = Catalog(job)
  outlook(job, catalog, State.at_muster(job, catalog)) else panic("there are no trucks")
}

test "the best case allows for getting sorted cattle home, by walks or by a pass" {
  expect outlook_of("muster Far\ngroup a 200 to Far").best_case.handling == 0
  expect outlook_of("muster Yard\ngroup a 200 to Far").best_case.handling == 220 / 4 + 20
  expect outlook_of("muster Yard\ngroup a 10 to Far").best_case.handling == 10
  expect outlook_of("muster Yard 120 Side 120 Far 5 counted\ngroup a 245 to Far").best_case.handling
    == 2 * (120 / 4 + 20)
}

test "a group is in trouble if other cattle are in its home, or in the way" {
  herd = "muster Yard\ngroup a 20 to Far\n"
  expect outlook_of(herd + "muster Side\ngroup b 5").troubles == 0
  expect outlook_of(herd + "muster Far\ngroup a 5 to Far").troubles == 0
  expect outlook_of(herd + "muster {each("Near", "Far")}\ngroup b 5").troubles == 1
}

test "a group that's still mixed is in trouble if its home is behind other cattle" {
  herd = "muster Yard\ngroup a 20 to Far\ngroup c 20\n"
  expect outlook_of(herd + "muster Side\ngroup b 5 to Side").troubles == 0
  expect outlook_of(herd + "muster Near\ngroup b 5 to Near").troubles == 1
}
