// The best score at each level, which is kept in the browser.
import json { Json }
import storage
import ./score { Percent }
import ./storm { Level }

data Best { level: Level, points: Percent }
Best is Json

live saved = storage.slot("bests", List<Best>())

pub fn at(level: Level) -> Percent? {
  @saved.value.first_where(best => best.level == level)?.points
}

pub fn record(level: Level, points: Percent) {
  @saved.change(all => {
    if all.any(best => best.level == level and best.points >= points) { return }
    all.retain(best => best.level != level)
    all.push(Best { level, points })
  })
}
