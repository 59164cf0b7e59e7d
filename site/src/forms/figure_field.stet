// A number and its unit, so that a figure can be entered just as it was given.
import ../rules/amount { TypedAmount }
import ../rules/units { Dimension, Figure, Unit, usual_unit }
import ../store

// It sends none while the number is blank or can't be read. In the second case, the form around
// it can't be saved.
pub view FigureField(label: Str, dimension: Dimension, initial: Figure?, on.change: Figure?) {
  var typed: TypedAmount? = initial.map(it => TypedAmount { amount: it.amount })
  var unit: Unit = initial?.unit else usual_unit(store.system, dimension)

  fn send() {
    on.change(@typed.map(it => Figure { amount: it.amount, unit: @unit }))
  }

  <span class="figure-field">
    <input
      aria-label={label}
      placeholder="Unknown"
      autocomplete="off"
      inputmode="decimal"
      value={edit @typed}
      on.input={send()}
    />
    // Beside a blank, a new unit has nothing to send, and none would be taken for an erased number.
    <select
      aria-label="{label}, unit"
      value={edit @unit}
      on.change={if @typed is not none { send() }}
    >
      for choice in Unit.all.filter(it => it.dimension == dimension) {
        <option value={choice.name}>{choice.symbol()}</option>
      }
    </select>
  </span>
}
