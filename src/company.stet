// A company as a prospect describes it, and the keys by which two descriptions are matched.
import text_search
import unicode
import ./refusal { Refusal }

const max_name_size = 200
const max_domain_size = 253

// A word at the end of a name that says only what kind of company it is.
const legal_forms: List<Text> = [
  "ab", "ag", "and", "bv", "co", "company", "corp", "corporation", "gmbh", "inc", "incorporated",
  "kg", "limited", "llc", "llp", "lp", "ltd", "nv", "oy", "plc", "pty", "sa", "sarl", "srl",
]

// Unrelated callers give these for a name, and would be taken for one company.
const placeholder_names: List<Text> = [
  "freelance", "freelancer", "na", "none", "notapplicable", "self", "selfemployed", "unknown",
]

// Anybody can get an address at these, so they don't say where a caller works.
const personal_domains: List<Text> = [
  "126.com", "163.com", "att.net", "btinternet.com", "comcast.net", "fastmail.com", "free.fr",
  "gmail.com", "googlemail.com", "hey.com", "icloud.com", "mac.com", "mail.com", "mail.ru",
  "me.com", "msn.com", "naver.com", "orange.fr", "pm.me", "proton.me", "protonmail.com", "qq.com",
  "t-online.de", "verizon.net", "web.de", "ymail.com", "zoho.com",
]

// The same goes for these, under any ending, such as yahoo.com and yahoo.co.uk.
const personal_brands: List<Text> = ["aol", "gmx", "hotmail", "live", "outlook", "yahoo", "yandex"]

// Under a country's code, these are endings and not companies, as in co.uk and com.au.
const country_categories: List<Text> = [
  "ac", "co", "com", "edu", "go", "gob", "gov", "ltd", "ne", "net", "or", "org", "plc",
]

pub data Company {
  name: Text,    // as it was typed
  domain: Text,  // in lower case
  name_key: Text,
  domain_key: Text?,  // none if the domain is a personal one
}

// What a company is matched and linked by just now. It has no domain if that's personal or marked.
pub data MatchKeys { domain: Text?, name: Text }

pub fn Company.parse(domain: Str, name: Str) -> Company {
  lower_domain = parse_domain(domain)
  if name.size > max_name_size { fail Refusal.bad_company }

  key = key_of_name(name)
  if key.is_empty() or placeholder_names.has(key) { fail Refusal.bad_company }
  Company { name, domain: lower_domain, name_key: key, domain_key: key_of_domain(lower_domain) }
}

pub fn parse_domain_key(domain: Str) -> Text {
  key_of_domain(parse_domain(domain)) else fail Refusal.personal_domain
}

// Returns it in lower case.
fn parse_domain(text: Str) -> Text {
  domain = unicode.name_key(text)
  if not is_domain(domain) { fail Refusal.bad_domain }
  domain
}

fn is_domain(text: Str) -> Bool {
  text.size <= max_domain_size and text.has('.') and text.split('.').all(is_label)
}

fn is_label(label: Str) -> Bool {
  not label.is_empty() and label.char_list().all(c => c == '-' or is_in_word(c))
}

fn is_in_word(c: Char) -> Bool {
  unicode.is_letter(c) or unicode.is_digit(c) or unicode.category(c).label.starts_with("M")
}

// The part of a domain that a company registers, so that its subdomains match one another.
pub fn key_of_domain(domain: Str) -> Text? {
  labels = domain.split('.').list()
  [.., second_last, last] = labels else panic("a domain has a dot")
  has_long_ending =
    (last.size == 2 and country_categories.has(second_last)) or domain.ends_with(".onmicrosoft.com")
  registered = labels.last_items(if has_long_ending { 3 } else { 2 })
  key = registered.join(".")
  if personal_domains.has(key) or personal_brands.has(registered[0]) { none } else { key }
}

// A name without its case, accents, spacing, punctuation, opening "The" and legal form.
pub fn key_of_name(name: Str) -> Text {
  var spaced = ""
  for c in text_search.fold(unicode.nfkc(name)).chars {
    if c == '&' {
      spaced.add(" and ")
    } else if is_in_word(c) {
      spaced.push_char(c)
    } else if c is not '.' | '\'' | '’' and not unicode.is_default_ignorable(c) {  // "S.A." is one word.
      spaced.push(' ')
    }
  }

  var words = spaced.words().list()
  while words.size > 1 and legal_forms.has(words[words.size - 1]) { _ = words.pop() }
  if words.size > 1 and words[0] == "the" { _ = words.remove(0) }
  words.join("")
}
