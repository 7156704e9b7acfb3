import ./model
import ./narrator { listed }

fn subset(bits: Int) -> List<Int> { [0, 1, 2, 3, 4, 5].filter(child => (bits >> child) % 2 == 1) }

fn named_in(text: Str) -> List<Int> {
  [0, 1, 2, 3, 4, 5].filter(child => text.contains(model.names[child]))
}

test "the note counts who came out, and names the holes and the unseen, and nobody else" {
  // Fitz is the tallest, so he's always seen and never a hole.
  (holes, unseen) = (subset(each(0..32)), subset(each(0..32)))
  sentences = note(holes.map(child => Cousin.all[child]), unseen.map(child => Cousin.all[child]), 1)
  count = ["All six back", "back five.", "back four.", "back three.", "back two.", "back one."]
  expect sentences[0].contains(count[holes.size])
  expect named_in(sentences[..sentences.size - 2].join(" ")) == holes
  expect sentences[sentences.size - 2]
    == if unseen.is_empty() {
      "Still, a nice one of everybody."
    } else {
      "Not one picture of {listed(unseen, "or")}. What do I send Nan?"
    }
}

test "the note ends by saying which picture went wrong" {
  (flash, word) = each((1, "first"), (2, "second"), (3, "third"), (4, "fourth"))
  expect note([:bo], [], flash).last() == "It went wrong in the {word} picture."
}
