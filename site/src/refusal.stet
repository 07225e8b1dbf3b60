// What the page says when a chase won't take a post.
import ./chase { Chase }

pub fn why_no_more_posts(chase: Chase) -> Text {
  level = chase.round.storm.level
  if chase.round.has_flashed or chase.posts_left() > chase.storms_to_come() {
    "A {level.title} takes at most {level.posts} posts."
  } else if chase.storms_to_come() > 0 {
    "There's no post to spare. One is held back for each storm still to come."
  } else {
    "The chase has no posts left."
  }
}
