// The sharing played back a pack at a time, for anyone who asks why they got what they did.
import icons { Icon }
import ./cover_bar { CoverBar, Legend }
import ./desk
import ./outlook { cover_of }
import ./plan { line_number, shelter_of }
import ./sharing { Line }
import ./sheet { Sheet }
import ./supplies { Supply }
import ./warehouse { SupplyName }
import ./words

const step_time = 100ms

// A large plan is played several packs at a step, so that it takes no more steps than this.
const most_steps = 200

pub view ReplayPage() {
  var position: Int? = none
  var is_playing = false
  live total = desk.shares.turns.size
  live count: Int = min(@position else @total, @total)
  live lines = desk.shares.lines_after(@count)
  live latest = desk.shares.turns[..@count].last()

  task play {
    run while @is_playing

    if @count == @total { @position = 0 }
    while @count < @total {
      await sleep(step_time)
      @position = @count + @total.ceil_div(most_steps)
    }

    @is_playing = false
  }

  if @total == 0 and not desk.current.has_cargo() {
    <p class="empty">"No packs have been shared on this sheet."</p>
  } else {
    <div class="player">
      <button class="primary" disabled={@total == 0} on.click={@is_playing = not @is_playing}>
        if @is_playing {
          <Icon name={icons.pause}/>"Pause"
        } else {
          <Icon name={icons.play}/>"Play"
        }
      </button>
      <input
        type="range"
        aria-label="Packs shared"
        min="0"
        max={@total}
        value={@count}
        on.input={
          @is_playing = false
          @position = value
        }
      />
      <b>"Pack {@count} of {@total}"</b>
    </div>
    <p class="caption">{caption(@lines, @latest, desk.current)}</p>
    <div class="levels">
      for supply in Supply.all {
        <Levels supply={supply} lines={@lines} latest={@latest}/>
      }
    </div>
    <Legend/>
  }
}

view Levels(supply: Supply, lines: [Line], latest: Size?) {
  live target_days = desk.current.target_days

  <section class="card {supply.name}">
    <h2><SupplyName supply={supply}/></h2>
    for at, shelter in desk.current.shelters {
      line = lines.get(line_number(at, supply)) else continue
      <div class="level" class.latest={latest == line_number(at, supply)}>
        <span>{shelter.name}</span>
        <b>{words.packs(line.packs, supply)}</b>
        <CoverBar seen={cover_of(line, @target_days)} target_days={@target_days} supply={supply}/>
      </div>
    }
  </section>
}

fn caption(lines: [Line], latest: Size?, sheet: Sheet) -> Text {
  fixed = if sheet.has_cargo() { "are aboard or that you typed" } else { "you typed" }
  at = latest else return "Each shelter starts with its stock, and any packs that {fixed}."
  line = lines[at]
  name = sheet.shelters[shelter_of(at)].name
  had = words.days(line.need.runs_out(line.packs - 1))
  "A {line.supply.pack} of {line.supply.name} goes to {name}. At {had} days, it's the first to run out of those that can be served."
}
