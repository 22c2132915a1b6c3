// These tests run the real main on a simulated machine.
import server/scenarios {
  CommandResult, check_concurrent, read_file, run_command, set_disk_fault, write_file,
}

const diamonds: [u8] = embed "../examples/diamonds.txt"

const doll = """
  title Doll <quilt> & "pillow"
  size 2 x 1
  arrangement zigzags
  block
    L/D
  fabric Muslin, linen, 2
  fabric Navy & dot, navy, 2
  pin all D1 Navy & dot
  """

fn with_tool(scene: fn()) {
  scenarios.run(main, autostart: false, files: [("doll.txt", doll)], scene)
}

fn saved(name: Str) -> Text { read_file("out/{name}") else panic("{name} wasn't saved") }

test "saves the quilt in color and in gray" with scenarios {
  with_tool(() => {
    expect run_command("doll.txt --out out").exit_code == 0
    expect saved("quilt.svg").contains("<title>Doll &lt;quilt&gt; &amp; ")
    expect saved("quilt.svg").contains("<title>R1C2 D1: Navy &amp; dot</title>")
    expect saved("gray.svg").contains(`<path d="M6 0L6 6L0 6Z" fill="#212121">`)
  })
}

test "a mistake in the plan exits with 1, and saves nothing" with scenarios {
  with_tool(() => {
    write_file("bad.txt", doll.replace("all D1 Navy & dot", "all D1 Silk"))
    expect run_command("bad.txt -o out") == CommandResult {
      exit_code: 1,
      stderr: "quilt: bad.txt: line 8: there's no fabric called 'Silk'\n",
    }

    expect read_file("out/quilt.svg") is none
  })
}

test "a wrong command exits with 2" with scenarios {
  with_tool(() => {
    expect run_command("x -o out")
      == CommandResult { exit_code: 2, stderr: "quilt: \"x\": no such file or folder\n" }
    expect run_command("doll.txt").exit_code == 2
    expect run_command("--help").stdout.contains("usage")
  })
}

test "a full disk exits with 3" with scenarios {
  with_tool(() => {
    set_disk_fault(:full)
    expect run_command("doll.txt -o out").exit_code == 3
  })
}

test "the plan is never overwritten" with scenarios {
  with_tool(() => {
    write_file("out/gray.svg", doll)
    expect run_command("out/gray.svg -o out").exit_code == 2
    expect saved("gray.svg") == doll
    expect read_file("out/quilt.svg") is none
  })
}

test "two runs into one folder don't mix their files" with scenarios {
  with_tool(() => {
    write_file("other.txt", doll.replace("linen", "gold"))
    check_concurrent("doll.txt -o out", "other.txt -o out")
  })
}

test "the seed decides the shuffle" with scenarios {
  with_tool(() => {
    write_file("big.txt", diamonds)
    pictures = [7, 7, 8].map(seed => {
      expect run_command("big.txt -o out --rounds 5 --seed {seed}").exit_code == 0
      saved("quilt.svg")
    })

    expect pictures[0] == pictures[1] and pictures[0] != pictures[2]
    expect run_command("big.txt -o out --rounds 0").exit_code == 2
  })
}

test "prints a summary, and lists the matching seams with the recipes" with scenarios {
  with_tool(() => {
    expect run_command("doll.txt -o out").stdout == """
      Doll <quilt> & "pillow"
      2 x 1 blocks, arranged as zigzags (seed 1, rounds 2000)
      4 patches, from 2 of 2 fabrics
      Seams between matching prints: 1 of 3
      Weak seams between light and dark: 0 of 2
      The recipes and those seams are listed in out/recipes.txt

      """
    expect saved("recipes.txt").contains("R1C1 D1  Navy & dot  meets  R1C2 D1  Navy & dot\n")
  })
}

test "a card shows its block before it's turned" with scenarios {
  with_tool(() => {
    expect run_command("doll.txt -o out").exit_code == 0
    card = saved("recipes.svg").cut_text("R1C2: quarter turn clockwise").1 else panic("no card")
    expect card.contains(`<path d="M6 0L6 6L0 6Z" fill="url(#fabric1)"/>`)
    expect card.contains(">D1: Navy &amp; dot (pinned)<")
  })
}

test "warns of mixed files only if saving had begun" with scenarios {
  with_tool(() => {
    write_file("out/gray.svg/in the way", "")
    late = run_command("doll.txt -o out")
    expect late.exit_code == 3 and late.stderr.contains("may now be from different runs")
    expect run_command("doll.txt -o doll.txt")
      == CommandResult { exit_code: 3, stderr: "quilt: \"doll.txt\": it isn't a folder\n" }
  })
}
