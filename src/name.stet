// Domain names.

pub const max_label_size = 63

// A name in its one spelling: lower case, with dots between its labels and none at the end. The
// root is empty. A byte that a host name can't have is written as in `\046`, so a label that holds
// a dot isn't mistaken for two.
pub type Name { text: Text }

pub Name is Equal

pub Name is Shown {
  fn text(self) -> Text { @text }
}

fn is_name_byte(byte: u8) -> Bool { byte is 'a'..='z' | '0'..='9' | '-' | '_' }

// Makes a name from the labels of a query, which may hold any bytes.
pub fn from_labels(labels: [[u8]]) -> Name {
  var text = ""
  for index, label in labels {
    if index > 0 { text.push('.') }
    for byte in label {
      lower = byte.lower_ascii()
      if is_name_byte(lower) { text.push(lower) } else { text.add("\\{byte.zero_pad(3)}") }
    }
  }

  Name { text }
}

expect "{from_labels(["WWW".bytes, "Acme".bytes])}" == "www.acme"
expect "{from_labels(["www.acme".bytes])}" == `www\046acme`
expect "{from_labels([])}" == ""
