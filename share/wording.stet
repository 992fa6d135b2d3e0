// Phrases that both the page and the server write.

// As in "Noor, Sem and Fien".
pub fn listed(names: [Text]) -> Text {
  last = names.last() else return ""
  if names.size == 1 { last } else { "{names[..names.size - 1].join(", ")} and {last}" }
}

expect listed([]) == "" and listed(["Noor"]) == "Noor"
expect listed(["Noor", "Sem", "Fien"]) == "Noor, Sem and Fien"
