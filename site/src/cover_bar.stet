// A supply's days at a shelter, drawn along the time from the count to the target.
import ./cover { day, forever }
import ./outlook { Outlook, urgency }
import ./supplies { Supply }
import ./words

pub view CoverBar(seen: Outlook, target_days: Int, supply: Supply) {
  if seen.before == forever {
    <span class="muted">"not needed"</span>
  } else {
    <span class="cover-days">
      <span class={urgency(seen.before, target_days).name}>{words.days(seen.before)}</span>
      " → "
      <b class={seen.urgency_after(target_days).name}>{words.days(seen.after)}</b>
    </span>
    <Timeline seen={seen} target_days={target_days} supply={supply}/>
  }
}

view Timeline(seen: Outlook, target_days: Int, supply: Supply) {
  resumes = seen.before + seen.gap

  <span class="timeline {supply.name}" aria-hidden="true" style.--packs={max(1, seen.packs)}>
    <i class="on-hand" style.width="{percent(0, seen.before, target_days)}%"></i>
    <i class="gap" style.width="{percent(seen.before, resumes, target_days)}%"></i>
    <i class="delivered" style.width="{percent(resumes, seen.after, target_days)}%"></i>
  </span>
}

// How much of the bar a stretch of time takes. What lies past the target is left off.
fn percent(from: Int, to: Int, target_days: Int) -> F64 {
  end = target_days * day
  F64(max(0, min(to, end) - min(from, end)) * 1000 / end) / 10.0
}

pub view Legend() {
  <ul class="legend">
    <li><i class="on-hand"></i>"On hand"</li>
    <li><i class="gap"></i>"Without, until the boat comes"</li>
    <li><i class="delivered"></i>"Delivered"</li>
  </ul>
}
