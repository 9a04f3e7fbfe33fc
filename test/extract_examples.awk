# Writes each of README.md's examples to example1.stet and so on, in the current folder, and what it
# should print to example1.expected. In an example, the comment above each print is what it prints.

/^```/ {
  inside = ($0 == "```stet")
  if (inside) name = "example" ++examples
  next
}

inside {
  print >(name ".stet")
  if (/Console\.print/) {
    sub(/^ *\/\/ /, "", above)
    print above >(name ".expected")
  }

  above = $0
}

END { if (!examples) exit 1 }
