// The buttons along the bottom of the table.
import icons { Icon }
import ../counter/serving
import ../hands
import ../kitchen
import ../screen
import ../tools

pub view Toolbar() {
  <div class="tools">
    <Tool
      label="Undo"
      icon={icons.undo_2}
      disabled={not kitchen.history.can_undo()}
      on.click={tools.undo()}
    />
    <Tool
      label="Redo"
      icon={icons.redo_2}
      disabled={not kitchen.history.can_redo()}
      on.click={tools.redo()}
    />
    <Tool
      label="Unfold"
      icon={icons.rotate_ccw}
      disabled={kitchen.work.moves.is_empty()}
      on.click={tools.unfold()}
    />
    <Tool label="Turn over" icon={icons.flip_horizontal_2} on.click={tools.make(:turn_over)}/>
    <Tool
      label="X-ray"
      icon={icons.scan_eye}
      aria-pressed={screen.sees_inside}
      on.click={screen.toggle_x_ray()}
    />
    <Tool
      label="Hint"
      icon={icons.chef_hat}
      disabled={kitchen.chef_progress == kitchen.order.chef_folds.size}
      on.click={tools.follow_chef()}
    />
    <button
      class="primary serve end"
      disabled={not hands.review.fit.is_inside()}
      on.click={serving.serve()}
    >
      <Icon name={icons.concierge_bell}/>"Serve"
    </button>
  </div>
}

view Tool(label: Str, icon: icons.Drawing, ...button) {
  <button class="tool" ...><Icon name={icon}/><span>{label}</span></button>
}
