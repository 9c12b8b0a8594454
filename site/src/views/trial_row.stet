// A row for a waiting child, with an answer under each day.
import icons { Icon }
import widgets/toasts
import ../rules/clock { hours_text }
import ../rules/entries { Entry, read_child }
import ../rules/rooms { Id }
import ../rules/spans { Weekday, Weekly }
import ../rules/trial { Answer, answer_for, enroll }
import ../store

var name = ""
var typed_years = "4"
var chosen_room: Id? = none
var every_day = "3-5"
var days: Weekly<Text> = List.filled(5, "3-5")

// The room that was chosen may have been removed since.
live room_position = store.sheet.rooms.find_where(it => it.id == @chosen_room) else 0
live room = store.sheet.rooms[@room_position]

live answers =
  List.filled_by(5, i => answer_for(store.week[i], @room_position, @typed_years, @days[i]))

live open_days = Weekday.all.filter(day => @answers[Int(day)] is :fits)

fn accept_offer() {
  if @name.is_blank() {
    toasts.show("Type the child's name first.")
    return Window.focus("waiting-name")
  }

  offered = List.filled_by(5, i => if @answers[i] is :fits { @days[i] } else { "" })
  entry = Entry { name: @name, age: @typed_years, room: @room.name, days: offered }
  store.change(sheet => enroll(edit sheet, read_child(entry, sheet))) catch mistake {
    return toasts.show(mistake.message, kind: :error)
  }

  toasts.show("Enrolled {@name.trim()} in {@room.name}.", kind: :success)
  @name = ""
}

pub view TrialRow() {
  <section class="panel trial screen-only">
    <header class="panel-heading">
      <div>
        <h2>"Try a waiting child"</h2>
        <p class="hint">"See which afternoons have a place, with the staff that you have now."</p>
      </div>
      <button disabled={@open_days.is_empty()} on.click={accept_offer()}>
        if @open_days.is_empty() {
          "Enroll"
        } else {
          "Enroll for {@open_days.map(day => day.short).join(", ")}"
        }
      </button>
    </header>
    <div class="trial-row">
      <WaitingChild/>
      for i, day in Weekday.all key day {
        <div class="trial-day">
          <label>
            {day.label} <input
              aria-label="Trial hours on {day.label}"
              autocomplete="off"
              value={edit @days[i]}
            />
          </label>
          <DayAnswer answer={@answers[i]}/>
        </div>
      }
    </div>
  </section>
}

view WaitingChild() {
  <div class="who">
    <label>
      "Name"
      <input
        id="waiting-name"
        aria-label="Waiting child's name"
        autocomplete="off"
        value={edit @name}
      />
    </label>
    <label>
      "Age" <input aria-label="Waiting child's age" inputmode="numeric" value={edit @typed_years}/>
    </label>
    <label>
      "Room"
      <select aria-label="Waiting child's room" value={@room.id} on.change={@chosen_room = value}>
        for choice in store.sheet.rooms { <option value="{choice.id}">{choice.name}</option> }
      </select>
    </label>
    <label>
      "Every day"
      <input
        autocomplete="off"
        value={edit @every_day}
        on.input={@days = List.filled(5, @every_day)}
      />
    </label>
  </div>
}

view DayAnswer(answer: Answer) {
  <div
    class="answer"
    class.in-doubt={answer is :in_doubt}
    class.yes={answer is :fits}
    class.no={answer is :does_not_fit(_, _)}
  >
    match answer {
      :unasked(hint) => <p>{hint}</p>
      :in_doubt => <p class="outcome"><Icon name={icons.triangle_alert}/>"Check shifts"</p>
      :fits => <p class="outcome"><Icon name={icons.check}/>"Has a place"</p>
      :does_not_fit(verdict, other_rooms) => {
        <p class="outcome"><Icon name={icons.x}/>"No place"</p>
        if not verdict.full.is_empty() { <p>"Full {hours_text(verdict.full)}"</p> }
        if not verdict.short.is_empty() { <p>"Too few adults {hours_text(verdict.short)}"</p> }
        if not other_rooms.is_empty() { <p>"Would fit in {other_rooms.join(" or ")}"</p> }
      }
    }
  </div>
}
