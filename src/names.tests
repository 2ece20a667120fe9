test "editors' files are left out, in any folder, and so is all that's below such a name" {
  name = each(
    ".plan.txt.swp",
    "plan.txt.swp",
    "plan.swo",
    "plan.swx",
    "plan.swpx",
    "plan.txt~",
    "plan.txt.~2~",
    "#plan.txt#",
    ".#plan.txt",
    "plan.bak",
    "PLAN.BAK",
    "plan.txt.save",
    "plan.txt.save.12",
    "plan.txt.bak1",
    "plan.SWP007",
    "DEADJOE2",
    "logseq/bak",
    "logseq/version-files",
    "plan.txt.tmp",
    "plan.txt.orig",
    "plan.txt___jb_tmp___",
    ".goutputstream-X1Y2Z3",
    ".~lock.plan.txt#",
    "plan.txt.kate-swp",
    "plan.md.crswap",     // Editors that run in Chrome.
    "plan.mdX1y2Z3.bck",  // Helix.
    "plan.md.vsctmp",     // VS Code.
    "ed.hup",
    "DEADJOE",
    ".git",
  )
  expect not is_searched(each("{name}", "work/{name}", "{name}/plan.txt"))
}

test "names that only resemble them are notes" {
  expect is_searched(
    each(
      "plan",
      "bak",
      "tmp/plan.txt",
      "#idea.md",
      "c#",
      "~plan.txt",
      "plan.swift",
      "plan.bak.txt",
      "plan.bak.",
      "plan.bak..1",
      "plan.bak1.2",
      "plan~1",
      "Logseq/bak/plan.md",
      "logseq/BAK/plan.md",
      "2027.01.06",
      "swp",
      "a b/é.md",
    )
  )
}

fn is_in(path: Str, top: Text) -> Bool { is_within(path, Set.of([top])) }

test is_in {
  "a/b/c", "a" => true
  "a/b", "a/b" => true
  "a", ""      => true
  "", ""       => true
  "ab/c", "a"  => false
  "a", "a/b"   => false
  "", "a"      => false
}

test name_of {
  "work/tax-2026.md" => "tax-2026"
  "Tax.TXT"          => "Tax"
  "2026.01.05"       => "2026.01.05"
  "Dr. Smith"        => "Dr. Smith"
  "org.chart.md"     => "org.chart"
  "talk.mp3"         => "talk.mp3"
  "menu.café"        => "menu.café"
  "plan.md."         => "plan.md"
  "old/work.d/plan"  => "plan"
}
