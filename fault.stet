pub module

// Why the driver stopped the reels and let go of the tape.
pub table Fault | message: Str {
  arm_collapsed | "the tension arm has collapsed"
  stuck         | "the tape is sticking"
  out_of_room   | "the end of the tape turned out to be too near for a gentle stop"
  too_heavy     | "a reel is too large or too heavy for its motor"
  wrong_size    | "a reel's counter and the roller don't fit any reel on that hub"
}

Fault is Shown {
  fn text(self) -> Text { @message }
}
