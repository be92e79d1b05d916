// The most stars that each lesson has earned, which the browser keeps.
import json { Json }
import storage
import ./lessons/lesson { Lesson }

pub type StarCount = Int where 0 <= it <= 3

// A lesson is saved under its name, so that others can be added or removed.
data Progress { stars: Map<Text, StarCount> = Map() }
Progress is Json

live saved = storage.slot("sound-check-progress", Progress {})

pub fn stars_for(lesson: Lesson) -> StarCount { @saved.value.stars.get(lesson.name) else 0 }

pub fn record(lesson: Lesson, stars: StarCount) {
  @saved.change(it => it.stars[lesson.name] = max(stars, it.stars.get(lesson.name) else 0))
}

pub fn first_unfinished() -> Lesson {
  Lesson.all.first_where(lesson => stars_for(lesson) == 0) else :free_play
}
