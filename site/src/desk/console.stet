// The mixing desk: a strip for each channel, and then one for each output.
import ../practice { make }
import ../rules/desk { Aux, Bus, Channel, aux_of, channel_count, max_gain }
import ../rules/path { input_meter, output_meter }
import ../rules/rig { Rig }
import ./controls { Fader, Knob, Switch }
import ./meter { Meter }

pub view MixingDesk(rig: Rig) {
  <section class="desk" aria-label="Mixing desk">
    <div class="bank inputs">
      <Legend/>
      for channel in 0..channel_count { <ChannelStrip rig={rig} channel={channel}/> }
    </div>
    <div class="bank outputs">
      for bus in [Bus.aux1, :aux2, :aux3, :main] { <OutputStrip rig={rig} bus={bus}/> }
    </div>
  </section>
}

view Legend() {
  <div class="strip legend" aria-hidden="true">
    <span></span>
    <span></span>
    <span class="gain">"Gain"</span>
    <span></span>
    for aux in Aux.all { <span class="bus-{aux.name}">{aux.bus.label}</span> }
    <span></span>
    <span>"Fader"</span>
  </div>
}

view ChannelStrip(rig: Rig, channel: Channel) {
  live strip = rig.strips[channel]
  live source = rig.source_in(channel)
  live name = "Channel {channel + 1}"
  live reading = if @source is some(source) { input_meter(rig, source) } else { none }

  <div class="strip source-{@source?.name else "none"}" role="group" aria-label={@name}>
    <span class="strip-name">"{channel + 1}" <small>{@source?.label else ""}</small></span>
    <Switch
      label="{@name} 48V"
      tip="Powers a condenser microphone"
      is_on={@strip.has_phantom}
      color="#ffc247"
      on.flip={make(:phantom(channel, value))}
    >
      "48V"
    </Switch>
    <div class="gain" data-caption="Gain">
      <Knob
        label="{@name} gain"
        tip="Gain: this sound, in every mix"
        position={@strip.gain}
        low={0}
        high={max_gain}
        on.move={make(:gain(channel, value))}
      />
    </div>
    <Switch
      label="{@name} mute"
      tip="Cuts this sound out of every mix"
      is_on={@strip.is_muted}
      color="#ff6b61"
      on.flip={make(:mute(channel, value))}
    >
      "Mute"
    </Switch>
    for aux in Aux.all {
      <div class="bus-{aux.name}" data-caption={aux.bus.label}>
        <Knob
          label="{@name} send to {aux.bus.label}"
          tip="Send: this sound, in {aux.bus.label} only"
          position={@strip.send(aux)}
          on.move={make(:send(channel, aux, value))}
        />
      </div>
    }
    <Switch
      label="{@name} to Main"
      tip="Connects this fader to the Main mix"
      is_on={@strip.is_in_main}
      color="#e9eef4"
      on.flip={make(:main_switch(channel, value))}
    >
      "Main"
    </Switch>
    <div class="throw">
      <Fader label="{@name} fader" position={@strip.fader} on.move={make(:fader(channel, value))}/>
      <Meter label="{@name} meter" reading={@reading}/>
    </div>
    <span class="tape" class.is-blank={@source is none}>{@source?.label else "empty"}</span>
  </div>
}

view OutputStrip(rig: Rig, bus: Bus) {
  live master = rig.master(bus)
  live listener = rig.listener_on(bus)

  <div class="strip bus-{bus.name}" role="group" aria-label="{bus.label} output">
    <span class="strip-name">{bus.label}</span>
    <i class="feed feed-{bus.name}"></i>
    if aux_of(bus) is some(aux) {
      <div class="post">
        <Switch
          label="{bus.label} post-fader"
          tip="Makes this mix follow the channels’ faders"
          is_on={rig.is_post_fader(aux)}
          color="#ffc247"
          on.flip={make(:post_fader(aux, value))}
        >
          "Post"
        </Switch>
      </div>
    }
    <div class="master-mute">
      <Switch
        label="{bus.label} mute"
        tip="Silences this whole mix"
        is_on={@master.is_muted}
        color="#ff6b61"
        on.flip={make(:master_mute(bus, value))}
      >
        "Mute"
      </Switch>
    </div>
    <div class="throw">
      <Fader
        label="{bus.label} master"
        position={@master.fader}
        on.move={make(:master_fader(bus, value))}
      />
      <Meter label="{bus.label} meter" reading={output_meter(rig, bus)}/>
    </div>
    <span class="tape" class.is-blank={@listener is none}>{@listener?.label else "empty"}</span>
  </div>
}
