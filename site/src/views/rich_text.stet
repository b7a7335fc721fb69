import messages { Part }

// A message from `say_parts`, with the words between its <b> tags in bold.
pub view RichText(parts: List<Part>) {
  for at, part in parts key at {
    if part.tag == "b" { <b>{part.text}</b> } else { {part.text} }
  }
}
