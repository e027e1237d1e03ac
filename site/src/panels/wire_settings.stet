// A wire's chain, which can also be put together by hand to match what a compositor does today.
import icons { Icon }
import widgets/menus
import ../format_tag { FormatTag }
import ../rules/diagram { Socket, Wire }
import ../rules/mend_more { mismatches_like }
import ../rules/spoiling { ends_of }
import ../workspace
import ./chain_list { ChainList }

pub view WireSettings(socket: Socket, wire: Wire) {
  source = workspace.diagram.stage(wire.from)
  target = workspace.diagram.stage(socket.stage)

  <div class="spread end-format">
    <span>"{source.title()} gives"</span><FormatTag format={source.format}/>
  </div>
  <ChainList ends={ends_of(workspace.diagram, socket)} chain={wire.chain}>
    view button(at) {
      <button
        class="icon ghost small"
        aria-label="Take out {wire.chain[at].name}"
        on.click={workspace.set_chain(socket, wire.chain[..at] + wire.chain[at + 1..])}
      >
        <Icon name={icons.x}/>
      </button>
    }
  </ChainList>
  <div class="spread end-format">
    <span>"{target.title()} takes"</span>
    <span class="format-tag curve-{target.format.curve.name}">
      {target.takes(socket.inlet).label()}
    </span>
  </div>

  // This takes the focus from Mend more like this, which goes once it's pressed.
  <div class="chain-buttons" tabindex="-1">
    <menus.Menu class="small" disabled={workspace.diagram.converters.is_empty()}>
      view label() { "Add a converter by hand" }
      for i, converter in workspace.diagram.converters key i {
        <menus.MenuItem on.click={workspace.set_chain(socket, wire.chain + [converter])}>
          {converter.name}
        </menus.MenuItem>
      }
    </menus.Menu>
    <MendMore model={socket}/>
  </div>
}

view MendMore(model: Socket) {
  live count = mismatches_like(workspace.diagram, model).size

  if @count > 0 {
    <button class="small" on.click={workspace.mend_more_like(model)}>
      "Mend {@count} more like this"
    </button>
  }
}
