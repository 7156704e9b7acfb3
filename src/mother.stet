// What the mother pencils on a losing strip.
import ./rules { Cousin }
import ./story

table about_the_hole(cousin: Cousin) -> Str {
  :ada  => "Nobody is small enough to fit through Ada. I did say."
  :bo   => "Bo has never been so quiet."
  :cleo => "I had only just done Cleo's hair."
  :dev  => "Those were Dev's new glasses."
  :edie => "The cat keeps walking through Edie."
  :fitz => "Fitz was supposed to be in charge."
}

// Takes those who ended as holes, and those whose faces are missing, each shortest first, and the
// flash that's to blame, from 1 to 4.
pub fn note(holes: [Cousin], unseen: [Cousin], flash: Int) -> List<Text> {
  var sentences = List<Text>()
  if holes.first() is some(shortest) {
    solid = ["none", "one", "two", "three", "four", "five"][6 - holes.size]
    sentences.push("I sent in six and got back {solid}.")
    if holes.size > 1 {
      sentences.push("There is a draught where {story.names(holes)} should be.")
    }

    sentences.push(about_the_hole(shortest))
  } else {
    sentences.push("All six back, which is something.")
  }

  if unseen.is_empty() {
    sentences.push("Still, a nice one of everybody.")
  } else {
    sentences.push("Not one picture of {story.names(unseen, "or")}. What do I send Nan?")
  }

  sentences.push(
    "It went wrong in the {["first", "second", "third", "fourth"][flash - 1]} picture."
  )
  sentences
}

expect note([:cleo], [], 2) == [
  "I sent in six and got back five.",
  "I had only just done Cleo's hair.",
  "Still, a nice one of everybody.",
  "It went wrong in the second picture.",
]

expect note([:bo, :dev], [], 1).has("There is a draught where Bo and Dev should be.")

expect note([], [:bo, :dev], 4) == [
  "All six back, which is something.",
  "Not one picture of Bo or Dev. What do I send Nan?",
  "It went wrong in the fourth picture.",
]
