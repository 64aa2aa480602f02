// Derived forms, from a glossary's text to what's printed.
import ./expander { expand }
import ./helpers { problems }
import ./messages

test "a derived form is a full entry, with its own scope and its headword's labels" {
  glossary = """
    navigat|e [nautical]
      1 [dated] to ~
      + ~|ion [formal]: the art of a ~or
        1 [US] celestial ~
      +~or
    """
  expect expand(glossary) == """
    navigate [nautical]
      1 [nautical, dated] to navigate
      Derived forms: navigation, navigator

    navigation [nautical, formal]
      the art of a navigator
      1 [nautical, formal, US] celestial navigation
      Derived from: navigate

    navigator [nautical]
      Derived from: navigate

    """
}

test "each derived form is made from the headword, and not from the form before it" {
  text = expand("sail\n  + ~or: a ~\n  + ~ing: of ~\nrow: to ~")
  expect text.contains("\n  a sailor\n") and text.contains("\n  of sailing\n")
  expect text.starts_with("row\n  to row\n")
}

test "a derived form that ends in a tilde keeps its headword's bar, unless it has its own" {
  glossary = """
    navigat|e
      + circum~: to ~ the globe; the first ~ion
      + re~~^2
        1 to ~ again, as a ~or who ~~s
      + mis|~: a ~take
      + ~or: two ~s
    """
  expect expand(glossary, only: :entries) == """
    circumnavigate
      to circumnavigate the globe; the first circumnavigation
      Derived from: navigate

    misnavigate
      a mistake
      Derived from: navigate

    navigate
      Derived forms: circumnavigate, renavigate², misnavigate, navigator

    navigator
      two navigators
      Derived from: navigate

    renavigate²
      1 to renavigate again, as a renavigator who renavigates
      Derived from: navigate

    """
}

test "a derived form's senses start again from 1" {
  expect problems("row\n  1 to ~\n  + ~er\n    2 a line")
    == ["4: {messages.out_of_order("2", "1")}"]
}
