import ./client { a, aaaa, any_type, query_for, summary, txt }
import ./config
import ./respond { respond }

const shared = """
  $zone acme.test
  $zone lab.eu.acme.test
  www.acme.test     A     10.0.0.1
  www.acme.test     A     10.0.0.2
  WWW.acme.test.    A     10.0.0.1
  www.acme.test     AAAA  fd00::1
  www.acme.test     TXT   "v=1  # staging"
  api.v2.acme.test  A     10.0.0.3
  www.client.com    A     10.0.0.4
  """

fn ask(name: Str, type_number: u16 = a) -> Text {
  common = config.parse_shared(shared)
  summary(respond(View { common }, query_for(name, type_number)) else panic("there was no reply"))
}

test "a name gives its records of the type that was asked for, each once" {
  expect ask("www.acme.test") == "NOERROR, www.acme.test A 10.0.0.1, www.acme.test A 10.0.0.2"
  expect ask("Www.ACME.test", aaaa) == "NOERROR, Www.ACME.test AAAA fd00::1"
  expect ask("www.acme.test", txt) == "NOERROR, www.acme.test TXT v=1  # staging"
  expect ask("www.acme.test", any_type).count("www.acme.test") == 4
  expect ask("www.acme.test", 65) == "NOERROR"
}

test "an unknown name doesn't exist if it's in a zone, and is otherwise refused" {
  expect ask(each("ftp.acme.test", "a.www.acme.test")) == "NXDOMAIN"
  expect ask(each("client.com", "test", "notacme.test", "acme.test.com")) == "REFUSED"
  expect ask("www.client.com") == "NOERROR, www.client.com A 10.0.0.4"
}

test "a zone's top exists, and so does a name that has others under it" {
  expect ask(each("acme.test", "v2.acme.test", "eu.acme.test", "lab.eu.acme.test")) == "NOERROR"
}
