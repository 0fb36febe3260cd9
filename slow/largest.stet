// The largest investigation that the limits allow. It takes several minutes.
import /test/support/full_story

fn main() { full_story.run(500) }
