// Says what saving a form would take from the trial, besides what the form shows.
import ./rules/trial { Trial }
import ./words

// `what` is named in the question, and `why` is a sentence under it.
pub data Loss { what: Text, why: Text }

pub fn losses(before: Trial, after: Trial) -> List<Loss> {
  var found = List<Loss>()
  readings = before.readings_outside(after.setup)
  if readings > 0 {
    found.push(Loss {
      what: readings.with_noun("measurement", "measurements"),
      why: "The measurements are in cavities or shots that the trial would no longer have.",
    })
  }

  for source in after.dimensions.filter(it => not it.has_own_steel()) {
    followers = before.dimensions.filter(it => it.follows(source.id)).map(it => it.name)
    if followers.is_empty() { continue }
    found.push(Loss {
      what: followers.size.with_noun("link", "links"),
      why: "{words.series(followers)} would no longer move with {source.name}.",
    })
  }

  answers = answer_count(before) - answer_count(after)
  if answers > 0 {
    found.push(Loss {
      what: answers.with_noun("answer", "answers"),
      why: "A customer’s answer goes with its cavity, or if its dimension’s limits or kind change, or that’s made critical.",
    })
  }

  if before.plan.removals != after.plan.removals {
    found.push(Loss {
      what: "planned steel work",
      why: "The plan has work on steel that the trial would no longer have.",
    })
  }

  requests = before.plan.requests.size - after.plan.requests.size
  if requests > 0 {
    found.push(Loss {
      what: requests.with_noun("request", "requests"),
      why: "The plan asks for a concession in cavities that the trial would no longer have.",
    })
  }

  if before.plan.process != after.plan.process {
    found.push(Loss {
      what: "some of the process change",
      why: "The plan moves the shrinkage by {before.plan.process.abs()}%, which is past the new range.",
    })
  }

  found
}

fn answer_count(trial: Trial) -> Int { trial.dimensions.sum(it => it.answers.size) }
