// What one combine did in one day, from the day's first minute on.
import server/store
import ./machine { Activity }

pub data Span { activity: Activity, minutes: Size }

// A span starts where the one before it ends, so there can be no gap or overlap.
pub type Timeline { pub readonly spans: List<Span> = [] }
pub Timeline is Equal, store.Row

pub fn Timeline.new() -> Timeline { Timeline {} }

pub spec fn Timeline.minutes(self) -> Int { @spans.sum(span => span.minutes) }

pub spec fn Timeline.minutes_of(self, activity: Activity) -> Int {
  @spans.sum(span => if span.activity == activity { span.minutes } else { 0 })
}

// What the timeline says of one minute, or none if it has ended by then.
pub spec fn Timeline.at(self, minute: Int) -> Activity? { activity_at(@spans, minute) }

spec fn activity_at(spans: [Span], minute: Int) -> Activity? {
  last = spans.last() else return none
  earlier = spans[..spans.size - 1]
  from = earlier.sum(span => span.minutes)
  if minute < from { return activity_at(earlier, minute) }
  if minute < from + last.minutes { last.activity } else { none }
}

pub fn Timeline.add_minute(edit self, activity: Activity) {
  claim @minutes() == (old self).minutes() + 1
  claim @at((old self).minutes()) == activity
  claim every minute in 0..(old self).minutes() { @at(minute) == (old self).at(minute) }
  claim @minutes_of(:cutting)
    == (old self).minutes_of(:cutting) + if activity is :cutting { 1 } else { 0 }

  last = @spans.size - 1
  if last >= 0 and @spans[last].activity == activity {
    @spans[last].minutes += 1
  } else {
    @spans.push(Span { activity, minutes: 1 })
  }
}

test "a timeline plays back the minutes that it was given" (minutes: List<Activity>) {
  var timeline = Timeline()
  for activity in minutes { timeline.add_minute(activity) }
  expect timeline.spans.flat_map(span => List.filled(span.minutes, span.activity)) == minutes
  expect timeline.spans.size == minutes.chunks_by(activity => activity).size
}
