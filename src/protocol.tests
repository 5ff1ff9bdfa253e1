const marks_to_drop: List<Int> = [
  0x61c, 0x200e, 0x200f, 0x202a, 0x202b, 0x202c, 0x202d, 0x202e, 0x2066, 0x2067, 0x2068, 0x2069,
]

type Reading =
  | greeting(Greeting)
  | staff(StaffRequest)
  | prospect(ProspectRequest)
  | refused(Refusal)

// What each kind of connection makes of a line.
fn readings(line: Str) -> List<Reading> {
  [
    Reading.greeting(parse_greeting(line)) catch e { :refused(e) },
    Reading.staff(parse_staff_request(line)) catch e { :refused(e) },
    Reading.prospect(parse_prospect_request(line)) catch e { :refused(e) },
  ]
}

test "wherever a direction mark is, the line is read as it would be without it" {
  line = each(
    "LOGIN secret",
    "CALL acme.com 300 20000 now {"n".repeat(200)}",
    "CONTACT +1 555 0100",
    "SAY 1 مرحبا بك",
    "SAY ",
    "ACCOUNT bob teva.co.il טבע",
    "RESCORE 12 1 1 year",
    "FIND gmail.com N/A",
    "",
  )
  mark = Char.of(u32(each(marks_to_drop))) else panic("each mark is a character")
  var before = ""
  for c in line.chars {
    expect readings("{before}{mark}{line[before.size..]}") == readings(line)
    before.push_char(c)
  }

  expect readings("{mark} {line}{mark} {mark}") == readings(line)
}

test "every other character is passed on, or refused if it's unsafe to show" {
  for code in 0..=0x10ffff {
    c = Char.of(u32(code)) else continue
    if marks_to_drop.has(code) { continue }
    if c.is_unsafe_to_print() {
      expect parse_prospect_request("SAY a{c}b") fails :bad_text
    } else {
      expect parse_prospect_request("SAY a{c}b") == :say("a{c}b")
    }
  }
}

test "dropping a mark doesn't mend a character that it had split" {
  expect parse_prospect_request(concat(["SAY ", [0xd7], "\u{200f}", [0xa9]])) fails :bad_text
}
