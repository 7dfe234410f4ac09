// A first draft of a guide, for a chief who wants to try the app. Its wording is loose on purpose,
// so that there's something to disagree about. It has no grades, since only inspectors give those.
import ../share/grades { Definitions }
import ./state { DefectName, ExampleText }

pub data SampleDefect { name: DefectName, definitions: Definitions, examples: List<ExampleText> }

pub const sample_defects: List<SampleDefect> = [
  SampleDefect {
    name: "Cracks in masonry",
    definitions: Definitions {
      minor: "Fine cracks that affect only the appearance, and can be filled during decoration.",
      serious: "Noticeable cracks that could let in the weather, or need repointing.",
      critical: "Wide or growing cracks that suggest the wall is no longer stable.",
    },
    examples: [
      "A hairline crack, 200 mm long, runs up from the corner of an internal door frame. It's only in the plaster.",
      "A 2 mm stepped crack follows the mortar joints for a meter below a window, on a sheltered outside wall.",
      "A 1 mm crack runs straight through four facing bricks on the gable. The wall inside is dry.",
      "A diagonal crack in a retaining wall has opened from 12 mm to 20 mm in a month, and the top leans outward.",
    ],
  },
  SampleDefect {
    name: "Honeycombing in concrete",
    definitions: Definitions {
      minor: "Shallow surface voids over a small area, with no reinforcement showing.",
      serious: "Voids that reduce the cover to the reinforcement, and need a repair mortar.",
      critical: "Deep or extensive voids that may weaken a structural member.",
    },
    examples: [
      "A palm-sized patch of voids, 5 mm deep, is on the face of a basement wall. No steel can be seen.",
      "Voids 30 mm deep at the foot of a column expose one link, but none of the main bars.",
      "A band of voids 25 mm deep runs for two meters along the underside of a beam. The cover there is 40 mm.",
      "Where a transfer beam meets its column, a hand can be passed behind three of the main bars.",
    ],
  },
  SampleDefect {
    name: "Water ingress",
    definitions: Definitions {
      minor: "Old staining or slight dampness, with no damage to the materials.",
      serious: "Water is getting in now, and is damaging finishes or insulation.",
      critical: "Water is reaching electrical equipment or structural timber.",
    },
    examples: [
      "A dry brown ring, 150 mm across, marks a ceiling tile. The roof above it was mended last year.",
      "After heavy rain, the plasterboard below a window is soft, and the skirting has swollen.",
      "A reveal feels damp after driving rain and dries within a day. The paint is sound.",
      "Water is dripping from a cable tray onto a live distribution board.",
    ],
  },
]
