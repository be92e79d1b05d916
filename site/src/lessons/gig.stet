// The requests of Gig night, which follows one evening from start to finish.
import ../rules/band { Listener, Part, Source, all_parts }
import ../rules/cue { Cue, Wish }
import ../rules/packing { Job }
import ../rules/setups { disco_rig, mid_show_rig }
import ../rules/signal { inaudible }

// Each level of a new mix may be this many decibels out, either way.
const leeway = 3

pub fn gig_night() -> List<Cue> {
  [
    Cue {
      asker: :keyboardist,
      words: "Line check! Let’s see all four of us on your meters, with not a peep from the speakers yet.",
      wishes: Source.all.map(source => Wish.goal(:good_input(source)))
        + all_parts().map(it => Wish.goal(:stays_silent(it))),
      fresh_rig: disco_rig(),
      hint: "The disco left every channel open to the hall, so mute Main first, and leave it muted. Then plug in all four, press the guitar’s 48V, and set each gain by its meter.",
      moral: "Never trust a desk as you find it. Silence the speakers before you touch a plug or 48V.",
    },
    Cue {
      asker: :singer,
      words: "My wedge first, please. Mostly me, some keys, and a bit of guitar.",
      wishes: mix(:singer, [(:voice, -6), (:guitar, -12), (:keys, -9)]),
      fresh_rig: disco_rig(),
      hint: "Plug Mara’s wedge into Aux 1 while it’s off, and only then switch it on. Bring up the Aux 1 sends of the voice, guitar and keys.",
      moral: "A speaker gets its cable first, and its power last.",
    },
    Cue {
      asker: :keyboardist,
      words: "I like a little of everyone, with my keys on top.",
      wishes: mix(:keyboardist, [(:voice, -10), (:guitar, -14), (:keys, -5), (:drums, -13)]),
      fresh_rig: disco_rig(),
      hint: "Plug Theo’s wedge into Aux 2 while it’s off, and only then switch it on. Bring up all four Aux 2 sends.",
      moral: "With every meter near 0, a send’s number is close to what its listener hears.",
    },
    Cue {
      asker: :drummer,
      words: "Drums, keys and voice for me. I can live without the guitar.",
      wishes: mix(:drummer, [(:voice, -12), (:keys, -11), (:drums, -8)]),
      fresh_rig: disco_rig(),
      hint: "Plug Dev’s wedge into Aux 3 while it’s off, and only then switch it on. Bring up the Aux 3 sends of the voice, keys and drums.",
      moral: "Give each wedge only what its player needs, and the stage stays quiet.",
    },
    Cue {
      asker: :audience,
      words: "We’re all in our seats, and the urn’s on. Let’s hear the band!",
      wishes: mix(:audience, [(:voice, -4), (:guitar, -9), (:keys, -8), (:drums, -10)]),
      fresh_rig: disco_rig(),
      hint: "Set the four long faders, and then unmute Main.",
      moral: "Do the wedges first and the hall last. The faders won’t upset the band.",
    },
    Cue {
      asker: :singer,
      words: "Psst! My guitar has just vanished from my wedge, in the middle of a song!",
      wishes: [:as_it_was],
      mishaps: [:line_broken(:guitar)],
      symptoms: [:lost(Part(:guitar, :singer), :broken_line)],
      fresh_rig: mid_show_rig(),
      hint: "Its line is broken, and the disco left the spare channel open. Mute that channel first, then move the guitar to it and press its 48V. Copy the old gain, fader and sends, and unmute it.",
      moral: "An empty channel can still be open. Its mute lets you repatch while the show goes on.",
    },
    Cue {
      asker: :drummer,
      words: "What a night! Let’s get it all packed away, before the caretaker locks up.",
      // The jobs come first, so that a refusal is about one of them.
      wishes: Job.all.map(job => Wish.goal(:packed(job)))
        + all_parts().map(it => Wish.goal(:level(it, inaudible, inaudible))),
      fresh_rig: mid_show_rig(),
      hint: "Switch off all four speakers first. Then unplug all eight cables, and switch off every 48V, even on a channel that’s no longer in use.",
      moral: "Speakers go on last and off first. Once they’re off, nothing can bang.",
    },
  ]
}

fn mix(listener: Listener, levels: [(Source, Int)]) -> List<Wish> {
  levels.map(
    ((source, level)) => Wish.goal(:level(Part(source, listener), level - leeway, level + leeway))
  )
}
