// The requests of the lessons about faults. Each of these first breaks a rig that was working.
import ../rules/band { Listener, Part }
import ../rules/cue { Cue }
import ../rules/desk { off }
import ../rules/setups { working_rig }
import ../rules/symptom { Symptom }

pub fn lost_signals() -> List<Cue> {
  [
    Cue {
      asker: :keyboardist,
      words: "I’m playing, honestly! Can anyone hear the keys?",
      wishes: [:as_it_was],
      mishaps: [:muted(:keys)],
      symptoms: [:lost(Part(:keys, :keyboardist), :muted)],
      hint: "The keys’ meter is moving, so they reach the desk. Look for a switch that cuts them out of every mix.",
      moral: "If one sound is lost everywhere and its meter still moves, look at its channel.",
    },
    Cue {
      asker: :audience,
      words: "The drums have dropped out of the big speakers, though the band seem happy.",
      wishes: [:as_it_was],
      mishaps: [:out_of_main(:drums)],
      symptoms: [:lost(Part(:drums, :audience), :not_in_main)],
      hint: "Click Drums under Audience to follow that signal, and see how far it gets.",
      moral: "If one sound is lost in one mix, look at where its channel joins that mix.",
    },
    Cue {
      asker: :singer,
      words: "My guitar’s gone dead, and the cable looks fine to me.",
      wishes: [:as_it_was],
      mishaps: [:phantom_off(:guitar)],
      symptoms: [:lost(Part(:guitar, :singer), :no_phantom)],
      hint: "Its meter is dark, so the fault is before the gain. A condenser microphone needs 48V. Mute its channel before you press that, and unmute it afterward.",
      moral: "If the meter is dark, no fader will help. Look at the microphone, its power and its cable.",
    },
    Cue {
      asker: :drummer,
      words: "I moved my stool, and now my wedge has nothing in it at all.",
      wishes: [:as_it_was],
      mishaps: [:speaker_pulled(:drummer), :speaker_off(:drummer)],
      symptoms: [:lost(Part(:drums, :drummer), :speaker_unplugged)],
      hint: "One output’s meter is moving with nothing plugged into it. Plug the wedge in while it’s off, and only then switch it on.",
      moral: "If a whole mix is lost and its meter still moves, look at the speaker and its cable.",
    },
    Cue {
      asker: :singer,
      words: "Someone ran the tea trolley over that fat cable, and now I’ve no voice!",
      wishes: [:as_it_was],
      mishaps: [:line_broken(:voice)],
      symptoms: [:lost(Part(:voice, :singer), :broken_line)],
      hint: "That socket’s line to the desk is broken. Mute the spare channel, and move the voice to its socket. Then copy the old channel’s settings, and unmute it.",
      moral: "Keep a spare channel. Moving a cable is quicker than mending one.",
    },
  ]
}

pub fn fuzz_and_hiss() -> List<Cue> {
  [
    Cue {
      asker: :keyboardist,
      words: "My piano sounds like a wasp in a tin. It’s the right volume, just horrible.",
      wishes: [:goal(:good_input(:keys)), :as_it_was],
      mishaps: [:gain_hidden(:keys, 19)],
      symptoms: [:distorted(Part(:keys, :keyboardist))],
      hint: "The input is clipping, and no fader can undo that. Lower the gain, and then raise the fader and the sends to where everyone had them.",
      moral: "Distortion can only be cured where it comes in. Later controls just make it quieter.",
    },
    Cue {
      asker: :audience,
      words: "Is it raining? There’s a hiss all over the guitar.",
      wishes: [:goal(:good_input(:guitar)), :as_it_was],
      mishaps: [:gain_hidden(:guitar, -18)],
      symptoms: [:hissing(Part(:guitar, :audience))],
      hint: "The gain is far too low. Pull down the guitar’s fader and sends first, or it will howl when you raise the gain.",
      moral: "Only the gain lifts a sound clear of the desk’s hiss. A fader lifts both together.",
    },
    Cue {
      asker: :keyboardist,
      words: "I turned myself up a tiny bit while you were out. Now everything in my wedge crackles.",
      wishes: [:as_it_was],
      mishaps: [
        :master_moved(:keyboardist, 6),
        :turned_up(Part(:keys, :keyboardist), 16),
        :master_turned_up(Part(:keys, :keyboardist), 16),
      ],
      symptoms: Listener.keyboardist.parts().map(part => Symptom.distorted(part)),
      hint: "No input is clipping, but one output is. He has touched a master and a send.",
      moral: "When a mix is overloaded, everything in it distorts, even the quiet parts.",
    },
  ]
}

pub fn feedback() -> List<Cue> {
  [
    Cue {
      asker: :singer,
      words: "Ow! Make it stop!",
      wishes: [:as_it_was],
      mishaps: [:master_moved(:singer, 10)],
      symptoms: [:howling(Part(:voice, :singer))],
      hint: "Her microphone is hearing her wedge. Pull down the master of that wedge’s Aux.",
      moral: "Feedback is a loop from a speaker back to a microphone. Turn down anything in the loop, and it stops.",
    },
    Cue {
      asker: :singer,
      words: "Now the keys are drowning me. I need my voice well on top of them.",
      wishes: [:goal(:on_top(Part(:voice, :singer), :keys)), :kept_up(Part(:voice, :singer))],
      mishaps: [:turned_up(Part(:keys, :singer), 1)],
      symptoms: [:drowning(Part(:keys, :singer), :voice)],
      hint: "Her voice will howl before it gets on top. What else could you change?",
      moral: "When someone wants more of one thing, try less of another.",
    },
    Cue {
      asker: :drummer,
      words: "I’m half deaf. Give me loads of voice, I mean loads.",
      wishes: [:goal(:level(Part(:voice, :drummer), 4, 8))],
      hint: "His wedge is far from her microphone, so it can take much more voice than hers.",
      moral: "The farther a speaker is from a microphone, the louder it can go.",
    },
    Cue {
      asker: :keyboardist,
      words: "I only tidied the cables! I put them all back, I’m nearly sure.",
      wishes: [:as_it_was],
      mishaps: [:speakers_swapped(:singer, :drummer)],
      symptoms: [:howling(Part(:voice, :singer))],
      // The howl comes from the voice that Dev has just asked for.
      fresh_rig: working_rig().changed(:send(0, :aux3, 6)),
      hint: "Mara has Dev’s mix, and Dev has Mara’s. Switch both wedges off, swap their cables back at the stage box, and then switch them on.",
      moral: "A mix goes wherever its cable does. One that’s safe in one wedge may howl in another.",
    },
  ]
}

// The faults that a drill draws from, which are those above and a few that no lesson has shown.
pub fn gremlins() -> List<Cue> {
  unseen = [
    Cue {
      asker: :drummer,
      words: "Has anyone still got my drums?",
      wishes: [:as_it_was],
      mishaps: [:cable_pulled(:drums)],
      symptoms: [:lost(Part(:drums, :drummer), :unplugged)],
      hint: "Their meter is dark. Look at the stage, and then for the channel that’s set up for them. Mute it before you plug them in, and unmute it afterward.",
      moral: "Start at the source, and work toward the speaker.",
    },
    Cue {
      asker: :audience,
      words: "It’s all gone quiet out here. Is it the interval?",
      wishes: [:as_it_was],
      mishaps: [:master_muted(:audience), :fader_moved(:guitar, off)],
      symptoms: [
        :lost(Part(:voice, :audience), :master_muted),
        :lost(Part(:guitar, :audience), :fader_down),
      ],
      hint: "A whole mix is lost, so start at its master. Then check that all four sounds are back.",
      moral: "One fault can hide another. Check again after each repair.",
    },
    Cue {
      asker: :keyboardist,
      words: "I can see that Mara’s singing, and Dev keeps wincing.",
      wishes: [:as_it_was],
      mishaps: [
        :send_moved(Part(:voice, :keyboardist), off),
        :turned_up(Part(:voice, :drummer), 3),
      ],
      symptoms: [:lost(Part(:voice, :keyboardist), :send_down), :louder(Part(:voice, :drummer))],
      hint: "Look down the voice’s sends.",
      moral: "If one sound is wrong in only some wedges, look at its sends.",
    },
  ]

  lost_signals() + fuzz_and_hiss() + unseen
}
