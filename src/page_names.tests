expect PageFile { folder: "/", name: "page.svg" }.printed_path() == "/page.svg"

expect weave_name("/weave.txt") == "weave"
expect weave_name("/.anna/.weave") == ".anna-.weave"

test "a folder is cut short only as far as the page's name needs" {
  (room, start) = each((5, "Zoë-"), (4, "Zo-"), (3, "Zo-"), (2, "Z-"), (1, ""), (0, ""))
  stem = "w".repeat(255 - "carpet-check-.svg".size - room)
  expect weave_name("Zoë/{stem}.txt") == start + stem

  // A byte that isn't UTF-8 takes one byte on the disk.
  folder = system.decode_file_name([0xeb; 232])
  expect weave_name("{folder}/weave.txt") == "{folder}-weave"
}
