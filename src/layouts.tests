// Writes the same rules out in many layouts, and checks that they're read as the same rules. The
// proofs start from what was read, so they can't notice a premise that's lost here.
import random { Rng }
import scan { ParseError }
import ./drafts { Draft, DraftRule, direction_text, new_draft }
import ./parser

type Writer { rng: Rng, text: Text = "" }

fn Writer.one_of(edit self, choices: [Str]) -> Text { choices[@rng.below(choices.size)] }

// Ends the line, but not the paragraph.
fn Writer.end_line(edit self) {
  @text.add(@one_of(["\n", "\n", "\n", " \n\t", "  # Why?\n", "\n# --- Old\n"]))
}

fn Writer.blank_line(edit self) { @text.add(@one_of(["\n", " \t\n", "\n# A heading\n\n"])) }

// Returns whether they took more than one line.
fn Writer.premises(edit self, rule: DraftRule, needs_commas: Bool) -> Bool {
  var is_broken = false
  for at, premise in rule.premises {
    @text.add(rule.written(premise.text()))
    if at == rule.premises.size - 1 {
      @end_line()
    } else if @rng.chance(0.5) {
      @text.add(@one_of([",", ", ", " , "]))
    } else {
      if needs_commas or @rng.chance(0.5) { @text.add(",") }
      @end_line()
      is_broken = true
    }
  }

  is_broken
}

fn Writer.rule(edit self, rule: DraftRule) {
  _ = @premises(rule, needs_commas: false)
  @text.add(@one_of(["--- ", "---", "--------  "]) + rule.name)
  @end_line()
  @text.add(rule.written(rule.conclusion.text()))
  @end_line()
  @blank_line()
}

// Puts the example anywhere among the rules.
fn laid_out(draft: Draft, seed: Int) -> Text {
  var writer = Writer { rng: random.new(seed) }
  for (name, is_input) in draft.marks {
    writer.text.add("relation {direction_text(name, is_input)}")
    writer.end_line()
  }

  example_at = writer.rng.below(draft.rules.size)
  for at, rule in draft.rules {
    if at == example_at {
      writer.text.add("example ")
      is_broken = writer.premises(draft.example, needs_commas: true)
      if is_broken or writer.rng.chance(0.5) { writer.blank_line() }
    }

    writer.rule(rule)
  }

  take writer.text
}

// Returns all that the text says, without where it says it.
fn reading(text: Str) -> List<Text> {
  standard = parser.parse(text)
  var said = standard.examples.map(example => example.show())
  for _, relation in standard.relations {
    said.append(relation.marked.map(mark => mark.show()))
    for rule in relation.rules {
      premises = rule.premises.map(premise => rule.show_premise(premise))
      said.push("{rule.name}: {rule.show_terms(rule.conclusion)} if {premises}")
    }
  }

  said
}

test "a file says the same in any layout" {
  for seed in 0..1000 {
    draft = new_draft(seed, is_bounded: false)
    text = laid_out(draft, seed)
    expect (text, reading(text)) == (text, reading(draft.text()))
  }
}

test "a file says the same, on the same lines, whatever its lines end with" {
  for seed in 0..300 {
    text = laid_out(new_draft(seed, is_bounded: false), seed)
    var writer = Writer { rng: random.new(seed) }
    for line in text.lines() {
      // A CR and then an empty line's LF would be one ending.
      is_after_cr = line.is_empty() and writer.text.ends_with("\r")
      ending = writer.one_of(["\r", "\r\n", if is_after_cr { "\r" } else { "\n" }])
      writer.text.add("{line}{ending}")
    }

    expect (writer.text, parser.parse(writer.text)) == (writer.text, parser.parse(text))
  }
}

test "a stray comma at the end of any line is reported, or changes nothing" {
  var harmless = 0, reported = 0
  for seed in 0..200 {
    text = laid_out(new_draft(seed, is_bounded: false), seed)
    meant = reading(text)
    lines = text.lines()
    for at, line in lines {
      if line.trim().starts_with("---") { continue }  // A rule's name may end with a comma.
      slipped = (lines[..at] + ["{line},"] + lines[at + 1..]).join("\n")
      found = reading(slipped) catch ParseError(_) {
        reported += 1
        continue
      }

      expect (slipped, found) == (slipped, meant)
      harmless += 1
    }
  }

  expect harmless > 1000 and reported > 1000
}

test "a name that only begins with a keyword is a name like any other" {
  name =
    each("relation", "example", "counterexample", "unique") + each("s", "S", "2", "_", "'", "_of''")
  for seed in 0..50 {
    text = laid_out(new_draft(seed, is_bounded: false), seed)
    expect reading(text.replace("p(", "{name}("))
      == reading(text).map(each => each.replace("p(", "{name}("))
  }
}
