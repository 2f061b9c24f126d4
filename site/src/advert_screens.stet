// The forms that list a car, edit its listing, and change its departure once it's promised.
import calls { Edit }
import editing { Draft }
import form_state
import router
import ../../share/cars { Advert, Body, Color, Specs }
import ../../share/pricing { Departure }
import ../../src/listings
import ./lapse_warnings { agree_to_lapses }
import ./layout { Field, Shell }

view SellScreen() at "/sell" in Shell {
  var draft = Draft<Advert>.blank()

  <title>"Sell your car"</title>
  <hgroup>
    <h1>"Sell your car"</h1>
    <p>"Say when you fly, and each offer is ranked by what you'd keep after renting until then."</p>
  </hgroup>
  <form
    edits={edit @draft}
    key={1}
    on.submit={
      id = await Server.listings.add(form)
      router.push("/cars/{id}")
    }
  >
    <AdvertFields advert={edit @draft}/>
    <footer><button class="primary">"Put it on the board"</button></footer>
  </form>
}

view EditScreen(id: Text) at "/cars/{id}/edit" in Shell {
  live advert = await Server.listings.advert_to_edit(id)
  var draft = Draft.of(@advert)

  fn save(change: Edit<Advert>) {
    var warned_of = 0
    if not form_state.typed(change).is_same_car(@advert) {
      warned_of = (await agree_to_lapses(id, "Save these changes?", "Yes, save them")) else return
    }

    _ = await Server.listings.update(id, change, warned_of)
    router.push("/cars/{id}")
  }

  <title>"Edit your listing"</title>
  <hgroup>
    <h1>"Edit your listing"</h1>
    <p>
      "You can change the price, area and departure freely. If you change anything else, open offers lapse until they're made again."
    </p>
  </hgroup>
  <form edits={edit @draft} key={id} on.submit={await save(form)}>
    <AdvertFields advert={edit @draft}/>
    <footer>
      <button type="button" on.click={router.push("/cars/{id}")}>"Cancel"</button>
      <button class="primary">"Save"</button>
    </footer>
  </form>
}

pub view DepartureForm(id: Text, advert: Advert) {
  var draft = Draft.of(advert)
  var is_saved = false

  <form
    id="departure"
    edits={edit @draft}
    key={id}
    on.input={@is_saved = false}
    on.submit={
      @is_saved = false
      _ = await Server.listings.update(id, form)
      @is_saved = true
    }
  >
    <DepartureFields departure={edit @draft.departure}>
      <p class="muted">"Your deal keeps its price and its day, and nobody is mailed."</p>
      <div class="row">
        <button>"Save your departure"</button>
        <p role="status">
          if @is_saved { "Saved." }
        </p>
      </div>
    </DepartureFields>
  </form>
}

view AdvertFields(edit advert: Draft<Advert>) {
  <div class="with-aside">
    <div class="card stack">
      <h2>"Your car"</h2>
      <div class="fields">
        <Field label="Make" value={edit @advert.car.make} placeholder="Toyota" required/>
        <Field label="Model" value={edit @advert.car.model} placeholder="Prado" required/>
        <Field label="Year" value={edit @advert.car.year} inputmode="numeric" required/>
        <Field label="Kilometers" value={edit @advert.car.kilometers} inputmode="numeric" required/>
        <Field
          label="Asking price (AED)"
          value={edit @advert.asking_price}
          inputmode="numeric"
          required
        />
        <Field label="Area" value={edit @advert.area} placeholder="Dubai Marina" required/>
        <label>
          "Body"
          <select value={edit @advert.car.body}>
            for body in Body.all { <option value={body.name}>{body.label}</option> }
          </select>
        </label>
        <label>
          "Color"
          <select value={edit @advert.car.color}>
            for color in Color.all { <option value={color.name}>{color.label}</option> }
          </select>
        </label>
        <label>
          "Specs"
          <select value={edit @advert.car.specs}>
            for specs in Specs.all { <option value={specs.name}>{specs.label}</option> }
          </select>
        </label>
      </div>
      <label>
        "Description"
        <textarea
          dir="auto"
          value={edit @advert.description}
          placeholder="Service history, accidents, tires, any loan to clear…"
        ></textarea>
      </label>
    </div>
    <DepartureFields departure={edit @advert.departure}/>
  </div>
}

view DepartureFields(edit departure: Draft<Departure>, children: view()) {
  <div class="card stack">
    <h2>"Your departure"</h2>
    <Field label="Flight date" type="date" value={edit @departure.flight} required/>
    <Field
      label="Last safe day"
      hint="The last day that leaves you time to finish the transfer and cancel your insurance and Salik. Later handovers are refused."
      type="date"
      value={edit @departure.last_safe_day}
      required
    />
    <Field
      label="Daily rental (AED)"
      hint="What you'd pay for a day's rental once this car has gone."
      value={edit @departure.daily_rental}
      inputmode="numeric"
      required
    />
    <p class="muted">"Anyone who is signed in can see these three."</p>
    children()
  </div>
}
