// A short check of the built server. slow/largest.stet does the same at full size.
import ./support/full_story

fn main() { full_story.run(10) }
