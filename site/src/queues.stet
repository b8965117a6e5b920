// What's waiting on the person who is looking at the list of orders.
import ../../src/order { Stage }
import ../../src/orders { Summary }
import ./words

const open_stages: List<Stage> = [:measuring, :ready, :offered, :disputed, :returning, :redyeing]

// A count of the orders at each stage. Pressing one filters the list by it.
pub view Queues(summaries: List<Summary>, chosen: List<Text>, on.toggle: Stage) {
  <div class="queues" role="group" aria-label="Open complaints">
    for stage in open_stages key stage {
      count = summaries.count(summary => summary.stage == stage)
      <button
        class="plain queue"
        class.is-urgent={stage is :disputed and count > 0}
        aria-pressed={chosen.has(stage.name)}
        on.click={on.toggle(stage)}
      >
        <strong>"{count}"</strong>
        <span>{stage.for_staff}</span>
      </button>
    }
  </div>
}

pub view OffersToAnswer(summaries: List<Summary>) {
  for summary in summaries.filter(it => it.stage is :offered) key summary.number {
    <div class="card row to-answer">
      <p>
        <strong>"We've made you an offer on order {summary.number}. "</strong>
        if summary.to_redye is some(meters) and meters > 0 {
          "We'd take back {words.meters(meters)} to redye."
        } else {
          "We found every roll within its limits."
        }
      </p>
      <a
        class="button primary end"
        href="/orders/{summary.number}"
        aria-label="Review {summary.number}"
      >
        "Review"
      </a>
    </div>
  }
}
