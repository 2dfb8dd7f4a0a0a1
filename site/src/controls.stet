// The tools along the bottom of the page, and the inputs that are waiting for the world's next
// step.
import icons { Icon }
import widgets/menus
import widgets/shortcuts
import ./journal
import ./morning { least_meters, most_meters }
import ./rows { Rows }
import ./scenes { Scene }
import ./sketchbook
import ./stroke { Tool }
import ./web { Silk, silk_per_meter }
import ./world { Input }

type Meters = Int where least_meters <= it <= most_meters

pub var tool = Tool.twig
pub var scene = sketchbook.scene
pub var is_hurrying = false
var supply_meters: Meters = 20
var rows = Rows.her_choice
var inputs: List<Input> = []
var keys = shortcuts.Listener()

pub live supply: Silk = @supply_meters * silk_per_meter

pub fn send(input: Input) { @inputs.push(input) }

pub fn take_inputs() -> List<Input> { replace(edit @inputs, []) }

table Button | tool: Tool | label: Str | icon: icons.Drawing | shortcut: Str | hint: Str {
  twig       | :twig      | "Twig"     | icons.sprout        | "1"           | "Drag to draw a twig, or tap the web to poke a hole."
  wire       | :wire      | "Wire"     | icons.fence         | "2"           | "Drag to stretch a wire."
  gap        | :gap       | "Gap"      | icons.circle_dashed | "3"           | "Circle the gap that she should span."
  tear       | :tear      | "Tear"     | icons.pointer       | "4"           | "Drag through the web to tear it."
  prune      | :prune     | "Prune"    | icons.scissors      | "5"           | "Drag across a twig or a wire to take it away."
}

// Returns whether the key chose a tool.
pub fn press_key(event: KeyEvent) -> Bool {
  commands = Button.all.map(button => shortcuts.Command {
    id: button.tool,
    label: button.label,
    keys: button.shortcut,
  })

  // A browser counts Scene as a text field, but no scene's name begins with a digit.
  @tool = @keys.press(KeyEvent { ..event, in_text_field: false }, commands) else return false
  true
}

pub view Controls(can_eat: Bool) {
  <footer class="controls">
    <p id="key-hint">"Arrow keys move the ring. Space presses and lets go, and Escape cancels."</p>
    for button in Button.all {
      if button.tool == @tool { <p class="hint">{button.hint}</p> }
    }
    <div class="bar glass">
      <div class="actions">
        <Tools/>
        <Mornings can_eat={can_eat}/>
      </div>
      <Settings/>
    </div>
  </footer>
}

view Tools() {
  <div class="tools" role="group" aria-label="Tools">
    for button in Button.all {
      <button
        class="ghost"
        aria-pressed={button.tool == @tool}
        data-tip={button.hint}
        data-tip-keys={button.shortcut}
        on.click={@tool = button.tool}
      >
        <Icon name={button.icon}/>
        {button.label}
      </button>
    }
  </div>
}

// A button that had `disabled` would lose the keyboard's focus as soon as it was pressed.
view Mornings(can_eat: Bool) {
  <div class="mornings">
    <button
      class="ghost"
      aria-label="Next morning"
      data-tip="Next morning: she eats her web, and builds another"
      aria-disabled={not can_eat}
      on.click={if can_eat { send(:next_morning) }}
    >
      <Icon name={icons.sunrise}/>
      <span>"Next morning"</span>
    </button>
    <button
      class="ghost"
      aria-label="Journal"
      data-tip="Journal: compare her webs"
      on.click={journal.open()}
    >
      <Icon name={icons.notebook_text}/>
      <span>"Journal"</span>
    </button>
  </div>
}

view Settings() {
  fn open_scene() {
    send(:choose(@scene))
    sketchbook.remember_scene(@scene)
  }

  <div class="settings">
    <select aria-label="Scene" value={edit @scene} on.change={open_scene()}>
      for choice in Scene.all {
        <option value={choice.name}>{choice.title}</option>
      }
    </select>
    <div class="slider">
      <input
        type="range"
        aria-label="Silk"
        data-tip="Begin a web with this much silk"
        min={least_meters}
        max={most_meters}
        value={edit @supply_meters}
        on.change={send(:start_over(@supply))}
      />
      <span class="supply">"{@supply_meters} m"</span>
    </div>
    <RowsChoice/>
    <button
      class="ghost icon"
      aria-label="New web"
      data-tip="New web"
      on.click={send(:start_over(@supply))}
    >
      <Icon name={icons.rotate_ccw}/>
    </button>
    <button
      class="ghost icon"
      aria-label="Hurry"
      data-tip="Hurry"
      aria-pressed={@is_hurrying}
      on.click={@is_hurrying = not @is_hurrying}
    >
      <Icon name={icons.fast_forward}/>
    </button>
  </div>
}

// A plain select couldn't set its name over its value, which is all that a phone has room for.
view RowsChoice() {
  fn choose(choice: Rows) {
    if replace(edit @rows, choice) != choice { send(:ask_for(choice)) }
  }

  // The select opens its list for any character, and hears it first. A tool's key closes that
  // again before it's drawn.
  <menus.Select
    class="rows"
    aria-label="Rows"
    data-tip="Begin a web with its rows this far apart"
    on.keydown={if press_key(event) { menus.close_menu() }}
  >
    view label() {
      <small aria-hidden="true">"Rows"</small>
      <span>{@rows.label}</span>
    }
    for choice in Rows.all {
      <menus.Option selected={choice == @rows} on.click={choose(choice)}>
        {choice.label}
      </menus.Option>
    }
  </menus.Select>
}
