test key_of_name {
  "Acme"                 => "acme"
  "  ACME, Inc. "        => "acme"
  "The Acme Co., Ltd."   => "acme"
  "Ac\u{200b}me"         => "acme"
  "Ａｃｍｅ"             => "acme"
  "Acme Widgets"         => "acmewidgets"
  "Müller GmbH & Co. KG" => "muller"
  "Nestlé S.A."          => "nestle"
  "Procter & Gamble"     => "procterandgamble"
  "Pepsi Co"             => "pepsi"
  "PepsiCo"              => "pepsico"
  "Wal-Mart"             => "walmart"
  "The Company"          => "the"
  "Limited"              => "limited"
  "株式会社トヨタ"       => "株式会社トヨタ"
}

test key_of_domain {
  "acme.com"             => some("acme.com")
  "mail.eu.acme.com"     => some("acme.com")
  "sales.acme.co.uk"     => some("acme.co.uk")
  "sales.acme.io"        => some("acme.io")
  "co.uk"                => some("co.uk")
  "acme.onmicrosoft.com" => some("acme.onmicrosoft.com")
  "acme.com.evil.net"    => some("evil.net")
  "outlook.acme.com"     => some("acme.com")
  "gmail.com"            => none
  "yahoo.co.uk"          => none
}

test "a domain's case doesn't matter, and a name is kept as it was typed" {
  company = Company.parse("EU.Müller.DE", "Müller AG")
  expect company.name == "Müller AG" and company.domain_key == some("müller.de")
}

test "a malformed domain is refused" {
  domain = each("", "acme", ".com", "acme..com", "acme.com.", "ann@acme.com", "a b.com")
  expect Company.parse(domain, "Acme") fails :bad_domain
}

test "a name needs a letter or a digit, and both parts have a limit" {
  expect Company.parse("acme.com", each("", "?!", "\u{200b}")) fails :bad_company
  expect Company.parse("{"a".repeat(249)}.com", "a".repeat(200)) succeeds
  expect Company.parse("acme.com", "a".repeat(201)) fails :bad_company
  expect Company.parse("{"a".repeat(250)}.com", "Acme") fails :bad_domain
}

test "a placeholder isn't a company's name" {
  expect Company.parse("acme.com", each("N/A", "none", "Self-employed")) fails :bad_company
}

test "any text is either refused or given keys" (domain: Text, name: Text) {
  company = Company.parse("{domain}.com", name) catch _ { return }
  expect not company.name_key.is_empty()
}
