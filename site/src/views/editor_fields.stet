// The editor's fields, each with the reason that it can't be saved, if there is one.
import icons { Icon }
import ../form { BookingForm, Field, Form, GateForm }
import ../form_corners
import ../form_reading { Reading }
import ../rules/junk { Kind }
import ../rules/sites { Site }
import ../rules/town { JobIndex, JobType, most_jobs }
import ./pins { tone_of }

type Entry = words | number | time

// `of` tells a field from the others that have its label, for a screen reader.
view Input(
  field: Field,
  label: Str,
  entry: Entry,
  edit text: Text,
  reading: Reading,
  of: Str = "",
  hint: Str = "",
) {
  live problem = reading.problems_at(field).first()

  <label class="{entry.name}-entry">
    {label}
    <input
      id={field.id()}
      aria-label={if of.is_empty() { label } else { "{of}: {label}" }}
      aria-invalid={@problem is not none}
      aria-describedby={field.note_id()}
      type={if entry == :time { "time" } else { "text" }}
      inputmode={if entry == :number { some("numeric") } else { none }}
      autocomplete="off"
      value={edit @text}
    />
    if @problem is some(message) {
      <small id={field.note_id()} class="field-error">{message}</small>
    } else if not hint.is_empty() {
      <small id={field.note_id()}>{hint}</small>
    }
  </label>
}

pub view DayFields(edit form: Form, reading: Reading) {
  <div class="fields day">
    <Input field={:name} label="Name" entry={:words} text={edit @form.name} reading={reading}/>
    <Input
      field={:space}
      label="Truck, cu ft"
      entry={:number}
      text={edit @form.space}
      reading={reading}
    />
    <Input
      field={:weight}
      label="Truck, lb"
      entry={:number}
      text={edit @form.weight}
      reading={reading}
    />
    <Input field={:start} label="Start" entry={:time} text={edit @form.start} reading={reading}/>
    <Input
      field={:let_down}
      label="Each let-down, $"
      entry={:number}
      text={edit @form.let_down}
      reading={reading}
    />
  </div>
}

pub view SiteFields(edit form: Form, reading: Reading) {
  <h3>"Sites"</h3>
  <SiteRow site={:dump} gate={edit @form.dump} reading={reading}/>
  <SiteRow site={:scrapyard} gate={edit @form.scrapyard} reading={reading}/>
  <SiteRow site={:charity} gate={edit @form.charity} reading={reading}/>
}

view SiteRow(site: Site, edit gate: GateForm, reading: Reading) {
  <div class="fields site {tone_of(:site(site))}" role="group" aria-label={site.label}>
    <b>{site.label}</b>
    <Input
      field={:closes(site)}
      of={site.label}
      label="Closes"
      entry={:time}
      text={edit @gate.closes}
      reading={reading}
    />
    <Input
      field={:queue(site)}
      of={site.label}
      label="Line, min"
      entry={:number}
      text={edit @gate.queue}
      reading={reading}
    />
    <Input
      field={:fee(site)}
      of={site.label}
      label="Fee, $"
      entry={:number}
      text={edit @gate.fee}
      reading={reading}
    />
    <div class="takes">
      <span>"Takes"</span>
      for kind in Kind.all {
        <label>
          <input
            type="checkbox"
            aria-label="{site.label} takes {kind.label}"
            checked={@gate.takes.has(kind)}
            on.change={@gate.toggle(kind)}
          />
          {kind.label}
        </label>
      }
    </div>
  </div>
}

pub view BookingFields(edit form: Form, reading: Reading) {
  fn add() {
    @form.add_booking(form_corners.for_new_booking(@form))
    Window.focus(Field.customer(@form.bookings.size - 1).id())
  }

  <h3>"Bookings"</h3>
  <div class="bookings" tabindex="-1">
    for job, booking in @form.bookings {
      <BookingRow
        job={job}
        booking={edit @form.bookings[job]}
        reading={reading}
        can_remove={@form.can_remove()}
        on.remove={_ = @form.bookings.remove(job)}
      />
    }
  </div>
  <div class="row">
    <button type="button" disabled={not @form.can_add()} on.click={add()}>
      <Icon name={icons.plus}/>"Add a booking"
    </button>
    <small class="muted">"A day has from 1 to {most_jobs} bookings."</small>
  </div>
}

view BookingRow(
  job: JobIndex,
  edit booking: BookingForm,
  reading: Reading,
  can_remove: Bool,
  on.remove,
) {
  live of = "Booking {job + 1}"

  <div class="fields booking" role="group" aria-label={@of}>
    <Input
      field={:customer(job)}
      of={@of}
      label="Customer"
      entry={:words}
      text={edit @booking.name}
      reading={reading}
    />
    <label>
      "Job"
      <select aria-label="{@of}: Job" value={edit @booking.job_type}>
        for job_type in JobType.all { <option value={job_type.name}>{job_type.label}</option> }
      </select>
    </label>
    <Input
      field={:quote(job)}
      of={@of}
      label="Quote, cu ft"
      entry={:number}
      text={edit @booking.quote}
      reading={reading}
    />
    <Input
      field={:opens(job)}
      of={@of}
      label="From"
      entry={:time}
      text={edit @booking.opens}
      reading={reading}
      hint={if @booking.opens.is_empty() { "Opens at the start" } else { "" }}
    />
    <Input
      field={:leaves(job)}
      of={@of}
      label="Until"
      entry={:time}
      text={edit @booking.leaves}
      reading={reading}
    />
    <button
      type="button"
      class="ghost icon remove"
      aria-label="Remove {@of}"
      disabled={not can_remove}
      on.click={on.remove()}
    >
      <Icon name={icons.x}/>
    </button>
  </div>
}
