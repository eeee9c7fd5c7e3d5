// The gutters to sail, in order. chart.stet says how to read their pictures.
import ./chart { Chart }

// `par` is the fewest twig moves that bring the boat home.
pub data Level { name: Text, tip: Text, par: Int, rain: List<Size>, picture: Text }

pub fn Level.chart(self) -> Chart {
  chart.parse(@picture, @rain) catch _ { panic("the picture of {@name} can't be read") }
}

pub const all: List<Level> = [
  Level {
    name: "After the Storm",
    tip: "The boat is heading for the drain! Pick a gap on its dashed course, and block it with the twig.",
    par: 1,
    rain: [3, 6, 2],
    picture: `
      o   #
       \ /
        o   o
       / \ / \
      B   o   H
       \ / \ /
        o   o
       / \ /
      o   o
      `,
  },
  Level {
    name: "One Twig, Two Turns",
    tip: "Drifting is free. Let the boat get past the twig before you move it again.",
    par: 2,
    rain: [4, 6],
    picture: `
        o   o
       / : / \
      o   o   #
       \ / \ /
        o   o
       / : :
      B   o   o
       \ / : / \
        o   o   H
      `,
  },
  Level {
    name: "The First Dam",
    tip: "Leaves dam narrow, mossy gaps. “1 ≤ 2” is a flow of 1 on 2 leaves. Three never burst.",
    par: 1,
    rain: [6, 8],
    picture: `
          o   o
         / \ / \
        o   o   #
       / \ / \ :
      B   o   o
       \ / : : :
        3   o   o
       / \ / \ / \
      o   o   o   H
      `,
  },
  Level {
    name: "Full to the Brim",
    tip: "A narrow gap holds only 3. Send more water its way, and the wide gap beside it wins.",
    par: 1,
    rain: [5, 4],
    picture: `
          o   o
         / \ / \
        o   o   #
       / \ / : :
      o   o   o   H
       \ : : : \ /
        o   o   o
       / \ / \ /
      B   o   o
      `,
  },
  Level {
    name: "Breaking Point",
    tip: "A dam bursts when the flow is more than its leaves. Sometimes that's just what you need.",
    par: 2,
    rain: [6, 4],
    picture: `
          o   o
         / \ / :
        o   o   #
       / 2 / : /
      B   o   o   H
       \ / \ / 2 /
        o   o   o
       / \ / : /
      o   o   o
      `,
  },
  Level {
    name: "A Light Touch",
    tip: "One twig, in just the right gap, and the leaves will do the rest.",
    par: 1,
    rain: [5, 8],
    picture: `
      B   o   o   #
       \ / \ / \ /
        3   o   o
       / \ :   : \
      o   o   o   #
       \ / \ / : :
        o   1   o   H
         \ / \ / \ /
          o   o   o
      `,
  },
  Level {
    name: "Stronger Together",
    tip: "Leaves that meet travel on together, and lodge as one dam.",
    par: 2,
    rain: [5, 5, 7],
    picture: `
        #   o   #
       /   / \ :
      o   o   o
       \ / \ / \
        o   o   o
       / : / \ : \
      B   2   o   #
       \ / \ / \ :
        o   o   o   H
       / \ / : / : /
      o   2   o   o
      `,
  },
  Level {
    name: "Wait for It",
    tip: "Cut off the water behind the boat, and it sits aground while the leaves go ahead.",
    par: 2,
    rain: [9],
    picture: `
          o   o   #
         / : / \ /
        2   o   o
       : \ / \ : \
      B   o   1   #
       \ / \ / : 2
        o   o   o   H
         : / \ / \ /
          o   o   o
      `,
  },
  Level {
    name: "Old Dam, New Dam",
    tip: "One dam has to go, and another has to be built.",
    par: 2,
    rain: [8, 6, 6],
    picture: `
      B   o   #   2
       \ / \ /   : :
        o   o   o   #
       / \ / \ / : /
      o   3   o   o   H
       \ / \ / \   2 :
        o   o   #   o
       / : / \ /   :
      o   o   o   o
       \ / : / \ /
        o   o   o
      `,
  },
  Level {
    name: "The Long Way Round",
    tip: "Steering by hand would be slow. Look for a gap that does two jobs.",
    par: 2,
    rain: [4, 8, 6],
    picture: `
        o   o   #
       / : / : /
      B   o   o       o
       : : \   \     / \
        o   2   o   o   o
       / \   : / : / \ : \
      o   #   o   o   o   #
       \ /   / \ / \ / \ :
        o   o   o   o   3
       / \ / \ / \ / \ / 2
      o   o   o   o   o   H
       \ / \ / : / \   : :
        2   o   o   #   o
      `,
  },
  Level {
    name: "Cloudburst",
    tip: "Watch what the twig does to the leaves, as well as to the boat.",
    par: 3,
    rain: [6, 7],
    picture: `
        3   o   o   o
       / \ : \ / \ / \
      B   o   o   o   #
       \ / \ / \   \ /
        o   o   #   o
       / \ / \ :   / :
      o   o   o   o   #
       \ / \   1 / : /
        o   3   o   o   H
         \ : \ : \ : \ :
          o   o   o   o
      `,
  },
  Level {
    name: "Home by Lamplight",
    tip: "Build, burst and steer. It's nearly time for supper.",
    par: 4,
    rain: [4, 4, 7],
    picture: `
      B   3   o   o       o
       \ / \ : \ / :     / \
        o   o   o   #   o   #
       / : / \     2   /   :
      o   o   #   1   o   o
         / \ /   / \ : : : \
        o   o   o   o   o   H
       / \ / : : \ : \ 2
      o   o   o   3   o   o
       \ / \ / \ / \ / \ : \
        o   o   o   o   o   #
         \ / : / \ / \ / \
          o   o   o   o   #
      `,
  },
]
