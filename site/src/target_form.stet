// The form that sets one target. It says what the plot has now, to help in choosing a number.
import editing { Draft }
import ../../share/plot { Details }
import ../../share/target { CropTrees, Span, Target }
import ../../share/thinning { count_large, count_species, timber_value, wildlife_worth }
import ../../share/tree { Tree, species_in }
import ../../src/targets
import ./figures
import ./layout { Field }

pub view TargetForm(id: Text, stand: List<Tree>, plot: Details) {
  var draft = Draft<Target>.blank()
    .preset((edit new) => new.set(:cut_basal_area(Span { least: 20, most: 30 })))

  <form
    class="card"
    edits={edit @draft}
    key={id}
    on.submit={
      await Server.targets.set(id, form)
      form.reset()
    }
  >
    <h2>"Set a target"</h2>
    <label>
      "Subject"
      <select value={edit @draft}>
        <option value="cut_basal_area">"How heavily to thin"</option>
        <option value="earn">"Income from the harvest"</option>
        <option value="keep_value">"Timber left to grow"</option>
        <option value="keep_wildlife">"Worth to wildlife"</option>
        <option value="keep_large">"Large trees"</option>
        <option value="keep_species">"A species to favor"</option>
        <option value="keep_every_species">"The mix of species"</option>
        <option value="release_crop">"Crop trees to release"</option>
      </select>
    </label>
    <TargetFields target={edit @draft} stand={stand} plot={plot}/>
    <button class="primary">"Set target"</button>
    <small class="muted">"This replaces any target on the same subject."</small>
  </form>
}

view TargetFields(edit target: Draft<Target>, stand: List<Tree>, plot: Details) {
  live whole_value = figures.money(timber_value(stand), plot)

  if @target.cut_basal_area.is_on() {
    <div class="field-pair">
      <Field
        label="Cut at least (%)"
        inputmode="numeric"
        value={edit @target.cut_basal_area.least}
      />
      <Field label="Cut at most (%)" inputmode="numeric" value={edit @target.cut_basal_area.most}/>
    </div>
    <p class="muted">"The basal area is now {figures.basal_area(stand, plot)}."</p>
  } else if @target.earn.is_on() {
    <Field
      label="Least income ({plot.currency.code})"
      inputmode="decimal"
      value={edit @target.earn}
    />
    <p class="muted">"All the timber is worth {@whole_value}."</p>
  } else if @target.keep_value.is_on() {
    <Field label="Value to leave (%)" inputmode="numeric" value={edit @target.keep_value}/>
    <p class="muted">"All the timber is worth {@whole_value}."</p>
  } else if @target.keep_wildlife.is_on() {
    <Field label="Points to keep (%)" inputmode="numeric" value={edit @target.keep_wildlife}/>
    <p class="muted">"The plot has {wildlife_worth(stand).with_noun("point", "points")}."</p>
  } else if @target.keep_large.is_on() {
    <div class="field-pair">
      <Field label="Trees to keep" inputmode="numeric" value={edit @target.keep_large.count}/>
      <Field
        label="From ({plot.units.diameter})"
        inputmode="decimal"
        value={edit @target.keep_large.diameter}
      />
    </div>
    if @target.keep_large.diameter.value() is some(diameter) {
      <p class="muted">"The plot has {count_large(stand, diameter)} of that size or more."</p>
    }
  } else if @target.keep_species.is_on() {
    <div class="field-pair">
      <Field label="Trees to keep" inputmode="numeric" value={edit @target.keep_species.count}/>
      <label>
        "Species"
        <select value={edit @target.keep_species.species} required>
          <option value="">"Choose"</option>
          for species in species_in(stand) {
            <option value={species}>"{species} ({count_species(stand, species)})"</option>
          }
        </select>
      </label>
    </div>
  } else if @target.release_crop.is_on() {
    <CropFields wanted={edit @target.release_crop} stand={stand} plot={plot}/>
  } else {
    <p class="muted">"A plan has to keep at least one tree of each species."</p>
  }
}

view CropFields(edit wanted: Draft<CropTrees>, stand: List<Tree>, plot: Details) {
  <div class="field-pair">
    <Field label="Crop trees" inputmode="numeric" value={edit @wanted.count}/>
    <label>
      "Species"
      <select value={edit @wanted.species}>
        <option value="">"Any"</option>
        for species in species_in(stand) {
          <option value={species}>"{species} ({count_species(stand, species)})"</option>
        }
      </select>
    </label>
    <Field
      label="Least value ({plot.currency.code})"
      inputmode="decimal"
      value={edit @wanted.least_value}
    />
    <Field label="Release each by (%)" inputmode="numeric" value={edit @wanted.release}/>
  </div>
  <p class="muted">
    "A tree's release is how much of its competitors' basal area is cut. For any value, enter 0."
  </p>
}
