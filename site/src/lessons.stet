// Three small bolts that teach what thunder says. They're heard by the same rules as a real one.
import ./chart { Span }
import ./figure { Figure }
import ./frame
import ./grid { Point }
import ./play_button { PlayButton }
import ./playback
import ./stretch { Stretch }
import ./thunder { hear }
import ./wavefront { Ring, Sounding }

table Lesson | title: Str                  | moral: Str {
  broadside  | "Broadside, it claps"       | "All of this stretch is about as far from the post, so it arrives at once."
  end_on     | "End on, it rumbles"        | "This one arrives a little at a time, from its near end to its far end."
  fork       | "Where it turns, it cracks" | "Each kink, fork and tip makes a sharp clap of its own, which gives away its distance."
}

const post = Point { x: 0, y: 3 }
const span = Span { start: 0, end: 93 }

fn Lesson.figure(self) -> Figure {
  Figure.of(match self {
    :broadside => [line(5, 2, 5, 4)]
    :end_on => [line(3, 3, 7, 3)]
    :fork => [line(3, 3, 5, 3), line(5, 3, 6, 4), line(5, 3, 7, 2)]
  })
}

fn line(x1: Int, y1: Int, x2: Int, y2: Int) -> Stretch {
  Stretch { from: Point { x: x1, y: y1 }, to: Point { x: x2, y: y2 } }
}

pub view Lessons() {
  for lesson in Lesson.all { <LessonCard lesson={lesson}/> }
}

view LessonCard(lesson: Lesson) {
  live figure = lesson.figure()
  live trace = hear(@figure, post)
  live recording = playback.Recording.lesson(Int(lesson))

  <section class="lesson post-{Int(lesson)}" aria-label={lesson.title}>
    <svg viewBox="20 425 350 215" aria-hidden="true">
      for columns in [2, 4, 6] {
        <circle class="ripple" transform={frame.move_to(post)} r={F64(columns) * frame.cell}/>
      }
      <circle class="listener" transform={frame.move_to(post)} r="7"/>
      <path class="example" d={frame.path(@figure.links)}/>

      // The trace is stretched so that each sound is drawn under the distance that it came from.
      <path
        class="example-trace"
        transform="translate({frame.x(post.x)} 625) scale({frame.distance(1.0)} 0.85)"
        d={chart.outline(@trace, span)}
      />
      if playback.recording == @recording {
        <Ring post={post} trace={@trace}/>
        <Sounding figure={@figure} post={post}/>
      }
    </svg>
    <div>
      <h2>{lesson.title}</h2>
      <p>{lesson.moral}</p>
      <PlayButton
        recording={@recording}
        trace={@trace}
        post={post}
        aria-label="Listen: {lesson.title}"
      >
        "Listen"
      </PlayButton>
    </div>
  </section>
}
