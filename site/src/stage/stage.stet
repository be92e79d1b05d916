// The stage, as it's seen from the desk. Its buttons are laid over the picture.
import icons { Icon }
import ../practice
import ../rules/band { Listener }
import ../rules/rig { Rig }
import ./cables { Cables, StageBox, color_class }
import ./hand
import ./layout { Point, height, lead_place, socket_place, width }
import ./leads { Lead, Socket, all_leads, all_sockets }
import ./scenery { Scenery }
import ./speakers { Speaker }

pub view BandStage(rig: Rig, banged: [Listener]) {
  task start_empty_handed { hand.start_afresh() }

  <section
    class="stage"
    aria-label="Stage"
    on.pointermove={hand.move(event)}
    on.pointerup={hand.follow(:lift, event)}
    on.pointerleave={hand.follow(:leave, event)}
    on.pointercancel={hand.follow(:cancel, event)}
    on.keydown.escape={hand.put_down()}
  >
    <svg
      viewBox="0 0 {width} {height}"
      role="img"
      aria-label="Theo, Mara and Dev, each with a wedge"
      on.pointerdown={hand.follow(:press_scenery, event)}
    >
      <Scenery rig={rig}/>
      <StageBox/>
      <Cables rig={rig}/>
      for listener in Listener.all {
        <Speaker rig={rig} listener={listener} has_banged={banged.has(listener)}/>
      }
    </svg>
    for index, lead in all_leads() key index { <Tag rig={rig} lead={lead}/> }
    for index, socket in all_sockets() key index { <SocketButton rig={rig} socket={socket}/> }
    <div role="status">
      if hand.held is some(lead) {
        <Prompt lead={lead} is_plugged={lead.socket(rig) is not none}/>
      }
    </div>
  </section>
}

view Placed(at: Point, children: view()) {
  <div class="placed" style.left="{at.x / width * 100.0}%" style.top="{at.y / height * 100.0}%">
    children()
  </div>
}

// The empty `on.pointermove` here and on a socket keeps a drag going outside the stage.
view Tag(rig: Rig, lead: Lead) {
  <Placed at={lead_place(lead)}>
    <button
      type="button"
      class="tag {color_class(lead, rig)}"
      class.is-loose={lead.socket(rig) is none}
      aria-label="{lead.label()} cable"
      aria-pressed={hand.held == lead}
      on.pointerdown={hand.press_on(lead, event)}
      on.pointermove={}
      on.click={hand.click(:tag(lead), event)}
    >
      if lead.socket(rig) is none { <Icon name={icons.plug}/> }
      {lead.label()}
    </button>
    if lead is :speaker(listener) {
      is_on = rig.is_powered(listener)
      <button
        type="button"
        class="power"
        aria-label="Power to {listener.speaker}"
        aria-pressed={is_on}
        data-tip="Switch {listener.speaker} {if is_on { "off" } else { "on" }}"
        on.click={practice.make(:power(listener, not is_on))}
      >
        <Icon name={icons.power}/>
      </button>
    }
  </Placed>
}

view SocketButton(rig: Rig, socket: Socket) {
  live occupant = socket.lead(rig)

  <Placed at={socket_place(socket)}>
    <button
      type="button"
      class="socket"
      class.fits={hand.held?.plugged_into(socket) is not none}
      aria-label="Socket {socket.label()}: {@occupant?.label() else "empty"}"
      on.pointerdown={hand.press_on(@occupant, event, is_on_plug: true)}
      on.pointermove={}
      on.click={hand.click(:socket(socket, @occupant), event)}
    ></button>
  </Placed>
}

view Prompt(lead: Lead, is_plugged: Bool) {
  <div class="prompt">
    match lead {
      :source(source) => <span>"Choose an input for the {source.name}."</span>
      :speaker(listener) => <span>"Choose an output for {listener.speaker}."</span>
    }
    if is_plugged {
      <button type="button" class="small" on.click={hand.click(:unplug_button, event)}>
        "Unplug"
      </button>
    }
    <button type="button" class="small ghost" on.click={hand.click(:cancel_button, event)}>
      "Cancel"
    </button>
  </div>
}
