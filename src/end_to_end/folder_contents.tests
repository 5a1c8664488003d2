// Which of a folder's files and links pack takes as frames.
import file_details
import io
import server/scenarios { CommandResult, read_file, run_command, write_file }
import ../main { refusal, ring, with_shot, with_tool }

// Something in a folder. Each bit of `capitals` is for a letter of its ending.
data Item { kind: ItemKind, ending: Ending, capitals: u8, is_hidden: Bool }
type ItemKind = file | folder | link_to_file | link_to_folder | broken(Break)
type Break = gone | circle | below_file
type Ending = pgm | ppm | pnm | pbm | pgmx
type Items = List<Item> where it.size <= 6

fn Item.name(self, number: Int) -> Text {
  var name = if @is_hidden { ".m.{number}." } else { "m.{number}." }
  for i, letter in @ending.name.bytes {
    name.push(if (@capitals >> i) & 1 == 1 { letter.upper_ascii() } else { letter })
  }

  name
}

fn ItemKind.make(self, name: Str) {
  match self {
    :file => write_file("s/{name}", ring)
    :folder => io.make_folders("s/{name}")
    :link_to_file => file_details.make_symlink("../ring.pgm", "s/{name}")
    :link_to_folder => file_details.make_symlink("..", "s/{name}")
    :broken(:gone) => file_details.make_symlink("gone", "s/{name}")
    :broken(:circle) => file_details.make_symlink("circle", "s/{name}")
    :broken(:below_file) => file_details.make_symlink("../ring.pgm/below", "s/{name}")
  }
}

test "a frame that's a link to a render that's gone is refused" with scenarios {
  with_shot(() => {
    file_details.make_symlink("../gone/m.3.pgm", "s/m.3.pgm")
    expect run_command("pack s out") == refusal(2, "s/m.3.pgm: it's a link that leads nowhere")
    expect read_file("out") == "old"
  })
}

test "whatever is meant as a frame is packed, or named in a refusal" (items: Items) with scenarios {
  with_tool(() => {
    write_file("s/a.pgm", ring)
    file_details.make_symlink("circle", "s/circle")
    var lines = "P5 5 4 255\nnew a.pgm\n", broken = List<Text>()
    for i, item in items {
      name = item.name(i)
      item.kind.make(name)
      if item.is_hidden or item.ending is :pbm | :pgmx { continue }
      match item.kind {
        :file | :link_to_file => lines.add("held {name}\n")
        :folder | :link_to_folder => {}
        :broken(_) => broken.push(name)
      }
    }

    done = run_command("pack s out")
    if broken.first() is some(name) {
      expect done == refusal(2, "s/{name}: it's a link that leads nowhere")
      expect read_file("out") == "old"
    } else {
      expect done == CommandResult {} and run_command("list out").stdout == lines
    }
  })
}
