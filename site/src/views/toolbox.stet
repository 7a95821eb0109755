// The choice of tool, and a line on what to do with it next.
import icons { Icon }
import ../bench { Tool }

table hint(tool: Tool, is_chosen: Bool, has_marks: Bool) -> Str {
  :shears | false | _     => "Point at a branch, and click to choose it."
  :shears | true  | false => "Compare the futures, then cut, mark or leave it."
  :shears | true  | true  => "Compare the futures, then mark it or leave it."
  :wire   | false | _     => "Take hold of a branch, and drag to bend it."
  :wire   | true  | false => "Adjust the bend, then wire, mark or leave it."
  :wire   | true  | true  => "Adjust the bend, then mark it or leave it."
}

pub view ToolIcon(tool: Tool) {
  match tool {
    :shears => <Icon name={icons.scissors}/>
    :wire => <Icon name={icons.spline}/>
  }
}

pub view Toolbox() {
  <div class="toolbox">
    <div class="segmented" role="group" aria-label="Tool">
      for tool in Tool.all {
        <button aria-pressed={bench.tool == tool} on.click={bench.pick_up(tool)}>
          <ToolIcon tool={tool}/>{tool.label}
        </button>
      }
    </div>
    <p class="hint muted">{hint(bench.tool, bench.chosen is not none, bench.has_marks)}</p>
  </div>
}
