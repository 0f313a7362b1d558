// What a store's files keep, how older or damaged ones are read, and which others are left alone.
import codec
import random
import server/scenarios {
  CommandResult, power_loss, read_file, read_file_bytes, remove_file, run_command, write_file,
}
import ../model { Model }
import ./tool { block, evening, own_files, run_script, run_valid_script, saved_contents, with_tool }

test "each run leaves in the files what the model has, and one with a mistake leaves nothing" (
  seed: u64,
) with scenarios {
  var rng = random.new(seed)
  var model = Model.with_random_tick(edit rng)
  with_tool(() => {
    for _ in 0..8 {
      run_valid_script(edit model, edit rng)
      if rng.below(3) == 0 {
        var discarded = copy model
        refused = run_command("run home", input: discarded.spoiled_script(edit rng))
        expect refused.exit_code == 1 and refused.stdout == ""
      }

      if rng.below(3) == 0 { power_loss() }
      expect saved_contents() == model.contents()
    }
  })
}

test "a file that is changed, cut short or missing is reported, and nothing is written" (
  position: u16,
) with scenarios {
  name = each("manifest", "decisions", "readings-1")
  with_tool(() => {
    _ = run_script(evening.utf8_lossy())
    var contents = read_file_bytes("home/{name}") else panic("the run wrote it")
    index = Int(position) % contents.size
    if each(true, false) { contents[index] ^= 1 } else { contents.truncate(index) }
    write_file("home/{name}", contents)

    refusal = CommandResult {
      exit_code: 2,
      stderr: "fresh: the store's file {name} is damaged or missing\n",
    }

    expect run_command("run home", input: "reading grid 5\n") == refusal
    expect run_command("decisions home") == refusal
    expect read_file_bytes("home/{name}") == contents

    remove_file("home/{name}")
    expect run_command("run home", input: "reading grid 5\n") == refusal
  })
}

// The last version without watches wrote these, in hex. It had committed `a`, and `b` was waiting.
const store_before_watches: List<(Text, Text)> = [
  (
    "manifest",
    "0c61decb85360497173b9f46b2bdfe00a104894b8d6490ae14de1b00879303e083df30bf347b7a41"
      + "62822f27e2f760447265737482834c3ec0a1022222cdb51b00879303446c6f616400008287abfcfa"
      + "1b5a5302770f1a40420f8287abfcfa1be5f26e941849",
  ),
  (
    "decisions",
    "a104b66d90ae3be29bea0083df30bf347b7a4161822f27e2f760447265737482834c3ec0a1022222"
      + "cdb51b00879303446772696400a103044f9491cdb5000044677269644472657374",
  ),
  ("readings-0", "a103044f9491cdb500004467726964"),
]

test "a store from before watches still opens, and can be given one" with scenarios {
  with_tool(() => {
    for (name, hex) in store_before_watches {
      write_file("home/{name}", codec.from_hex(hex) else panic("it's hex"))
    }

    _ = run_script(block("watch gen", "every 1m\n"))
    expect run_command("status home").stdout.lines()[..4] == [
      "clock 1970-01-01T00:00:01Z",
      "readings 1",
      "decisions 2",
      "open b: waiting, times out 1970-01-01T00:01:00Z",
    ]
  })
}

// An earlier version wrote this, in hex, for a watch `w` with `within 1s` and `takes 2s`. Its first
// round was waiting.
const manifest_with_hopeless_watch =
  "23952529873604e0069717e6443b9f46b2bdfe0060a104894b8d6490ae14de1a404b4ce083df30bf"
    + "347b7a43772331822f27e2f7604372756e82834c3ec0a1022222cdb51a40420f4467726964001a80"
    + "841e82ed8032a362417701a103d26f9fed30f01a80969884b770d970cddec7f560837e1490ae14de"
    + "1a404b4c83df30bf347b7a4177822f27e2f7604372756e82834c3ec0a1022222cdb51a40420f4467"
    + "726964001a80841e1a809698e0008287abfcfa0000008287abfcfa0000"

test "a stored block that can never commit carries on" with scenarios {
  with_tool(() => {
    write_file("home/manifest", codec.from_hex(manifest_with_hopeless_watch) else panic("it's hex"))
    expect run_script("reading grid 0\nwait 1s\nreading grid 1\nwait 9s\n").lines() == [
      "1970-01-01T00:00:00Z w#1 picked grid=0 (0s old)",
      "1970-01-01T00:00:02Z w#1 expired grid=0 (2s old)",
      "1970-01-01T00:00:02Z w#1 picked grid=1 (1s old)",
      "1970-01-01T00:00:04Z w#1 expired grid=1 (3s old)",
      "1970-01-01T00:00:04Z w#1 waiting",
      "1970-01-01T00:00:05Z w#1 timed out",
      "1970-01-01T00:00:10Z w#2 waiting",
    ]
  })
}

test "many cleanups leave one log of readings, and remove nobody else's file" with scenarios {
  with_tool(() => {
    _ = run_script("")
    write_file("home/readings-2027.csv", "mine")
    for _ in 0..12 {
      _ = run_script("reading grid 1\nwait 1s\nreading load 1\ncleanup 0s\n")
    }

    for n in 0..=12 {
      expect (read_file_bytes("home/readings-{n}") is not none) == (n == 0)
    }

    expect read_file_bytes("home/readings-2027.csv") == "mine".bytes
  })
}

test "a run doesn't remove a script that's kept in the store's folder" with scenarios {
  with_tool(() => {
    _ = run_script("")
    write_file("home/readings-20270107", "reading grid 0\n")
    expect run_command("run home home/readings-20270107") == CommandResult {}
    expect read_file_bytes("home/readings-20270107") == "reading grid 0\n".bytes
  })
}

test "a watch leaves alone a file of the user's that's named switches" with scenarios {
  with_tool(() => {
    _ = run_script("reading grid 0\n")
    write_file("home/switches", "mine")
    expect run_script(block("watch gen", "every 1m\n")).contains("switched")
    expect read_file_bytes("home/switches") == "mine".bytes
  })
}

// A name that's like one of the store's own.
fn similar_name(edit rng: random.Rng) -> Text {
  stem = ["manifest", "decisions", "readings", "switches"][rng.below(4)]
  number = ["", "{rng.below(6)}", "0{rng.below(6)}", "{rng.below(100_000_000)}"][rng.below(4)]
  "{stem}{["-", "-", "."][rng.below(3)]}{number}{["", "", ".txt"][rng.below(3)]}"
}

test "runs leave alone every file in the folder but the store's own four" (seed: u64)
    with scenarios {
  var rng = random.new(seed), model = Model(), others = Set<Text>()
  with_tool(() => {
    for _ in 0..8 {
      run_valid_script(edit model, edit rng)
      for name in others { expect read_file("home/{name}") == "my {name}" }

      for name in List.filled_by(8, _ => similar_name(edit rng)) {
        if own_files.has(name) { continue }
        write_file("home/{name}", "my {name}")
        others.add(name)
      }
    }

    expect saved_contents() == model.contents()
  })
}
