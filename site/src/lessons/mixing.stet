// The requests of the lessons about patching and mixing.
import ../rules/band { Listener, Part }
import ../rules/cue { Cue, Wish }
import ../rules/rig { Rig }
import ../rules/setups { voice_only_rig }

pub fn first_sound() -> List<Cue> {
  [
    Cue {
      asker: :singer,
      words: "Check, one, two… is this thing even plugged in?",
      wishes: [:goal(:good_input(:voice))],
      fresh_rig: Rig {},
      hint: "While the speakers are still off, click Voice on the stage and then socket 1. Then drag channel 1’s red Gain knob up until its meter peaks near 0.",
      moral: "Set the gain first, by the meter. Everything after it depends on it.",
    },
    Cue {
      asker: :audience,
      words: "Her lips are moving, but we can’t hear a thing out here.",
      wishes: [:goal(:level(Part(:voice, :audience), -8, 0))],
      fresh_rig: Rig {},
      hint: "Plug the hall speakers into Main while they’re off, and only then switch them on. Press Main on the voice’s channel, and raise its fader.",
      moral: "A sound needs every cable and every switch on its way. One gap is enough to lose it.",
    },
    Cue {
      asker: :singer,
      words: "Lovely for them. Could I have some of me in my floor speaker?",
      wishes: [:goal(:level(Part(:voice, :singer), -10, -2))],
      fresh_rig: Rig {},
      hint: "Plug Mara’s wedge into Aux 1 while it’s off, and only then switch it on. Turn up the Aux 1 knob on the voice’s channel, gently.",
      moral: "Each row of Aux knobs is a separate mix, for one performer’s wedge.",
    },
    Cue {
      asker: :audience,
      words: "Now the guitar, please. Just under the voice.",
      wishes: [:goal(:good_input(:guitar)), :goal(:just_under(Part(:guitar, :audience), :voice))],
      // The hall needs a voice for the guitar to be under.
      fresh_rig: voice_only_rig(),
      hint: "The guitar’s microphone is a condenser. Mute a spare channel, plug it in there and press 48V. Then set the gain, Main and fader, and unmute it.",
      moral: "A condenser microphone is silent until the desk sends it 48 volts.",
    },
    Cue {
      asker: :audience,
      words: "And let’s have the other two, so that it sounds like a band.",
      wishes: [
        :goal(:good_input(:keys)),
        :goal(:good_input(:drums)),
        :goal(:level(Part(:keys, :audience), -14, -6)),
        :goal(:level(Part(:drums, :audience), -14, -6)),
      ],
      fresh_rig: Rig {},
      hint: "It’s the same for each: mute, cable, gain, Main, fader, unmute. The keys need far less gain than a microphone.",
      moral: "The gains all differ so that the meters all match. The faders then set the balance.",
    },
  ]
}

pub fn more_me() -> List<Cue> {
  [
    Cue {
      asker: :drummer,
      words: "Can I get more voice in my wedge? Only mine, the others are happy.",
      wishes: [:more(Part(:voice, :drummer))],
      hint: "See which Aux Dev’s wedge is plugged into. Turn up that knob on the voice’s channel.",
      moral: "A send changes one sound for one listener. The gain would have changed it for all four.",
    },
    Cue {
      asker: :singer,
      words: "No offence, Theo, but I could do with less keys.",
      wishes: [:less(Part(:keys, :singer))],
      hint: "The column is the sound, and the row is the listener. Turn down the knob where the two meet.",
      moral: "The column is the sound, and the row is the listener.",
    },
    Cue {
      asker: :audience,
      words: "We’re losing the guitar at the back. A little more?",
      wishes: [:more(Part(:guitar, :audience))],
      hint: "The audience hears the Main mix, which the long faders set.",
      moral: "The wedges take their sound from before the faders, so you can mix the hall without upsetting the band.",
    },
    Cue {
      asker: :keyboardist,
      words: "My balance is perfect. I’d just like all of it louder.",
      wishes: Listener.keyboardist.parts().map(part => Wish.more(part)),
      hint: "You could turn four knobs, but his Aux has a master fader among the outputs.",
      moral: "A master moves a whole mix, and keeps its balance.",
    },
    Cue {
      asker: :audience,
      words: "More keys for the solo, please. By the way, my grandson was pressing buttons just now.",
      wishes: [:more(Part(:keys, :audience))],
      mishaps: [:made_post_fader(:drummer)],
      symptoms: [:post_fader(:drummer)],
      hint: "Dev’s Aux is now on Post, so it follows the faders, and its sends were moved to keep his mix the same. Raise the keys’ fader, and lower their send to Dev by as much.",
      moral: "A post-fader mix moves whenever a fader does. That’s why wedges are normally pre-fader.",
    },
  ]
}

pub fn free_play() -> List<Cue> {
  [
    Cue {
      asker: :singer,
      words: "We’ll keep playing, and the desk is yours. Try anything, so long as you leave it clean.",
      wishes: Listener.all.map(listener => Wish.goal(:any_mix(listener))),
      hint: "Turn a gain right up and its fader down, and follow that signal. Or find how much voice each wedge can take.",
      moral: "The debrief has every move that you made, and what each did to the signals.",
    },
  ]
}
