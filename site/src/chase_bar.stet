// Where a chase stands, and the way on to its next storm.
import icons { Icon }
import ./chase { Chase, post_count, storm_count }
import ./pen
import ./switching

pub view ChaseBar(chase: Chase) {
  <section class="chase-bar" aria-label="Chase {chase.number()}" aria-live="polite">
    <p>
      <strong>"Storm {chase.stage()} of {storm_count}"</strong>
      " "
      <span>{chase.round.storm.level.title}</span>
    </p>
    <p>
      <strong>"{chase.posts_left().with_noun("post", "posts")} left"</strong>
      <span class="pips" aria-hidden="true">
        for i in 0..post_count {
          <i class.held={i < chase.storms_to_come()} class.spent={i >= chase.posts_left()}></i>
        }
      </span>
    </p>
    <p>
      <strong class="total">"Total {chase.total()}"</strong> " "
      <span>
        if chase.is_finished() { "in all" } else { "so far" }
      </span>
    </p>
  </section>
}

pub view NextStorm() {
  <button class="primary" on.click={go_on()}>"Next storm"<Icon name={icons.arrow_right}/></button>
}

fn go_on() {
  switching.go_on()
  pen.return_to_sky()
}
