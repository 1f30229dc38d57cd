// The climb, as a list of scenes.
import ./meaning { Call, Meaning }
import ./request { lemon_tree }
import ./script { Stage }

// How a scene can turn out. `echo` is what the call carries from then on, if it was understood.
pub data Outcomes { understood: Text, missed: Text, echo: Text }

pub type Task =
  | need(Call, Outcomes)        // The player has to get this across.
  | request(Meaning, Outcomes)  // She has to.
  | home(Text)                  // She asks this question about home.
  | camp                        // They can talk for as long as they like.
  | summit                      // They can talk until the time runs out.

pub data Scene { stage: Stage, opening: Text, task: Task }

fn need(stage: Stage, call: Call, opening: Str, understood: Str, missed: Str, echo: Str) -> Scene {
  Scene { stage, opening, task: :need(call, Outcomes { understood, missed, echo }) }
}

fn hers(
  stage: Stage,
  meaning: Meaning,
  opening: Str,
  understood: Str,
  missed: Str,
  echo: Str,
) -> Scene {
  Scene { stage, opening, task: :request(meaning, Outcomes { understood, missed, echo }) }
}

const base_camp: List<Scene> = [
  need(
    :base_camp,
    :slack,
    opening: """
      You and Ines rope up on a boulder behind the tents, to get used to each other's voices. Halfway
      up, the rope tugs at your waist. You can't reach the next hold until she gives you slack.
      """,
    understood: "The rope eases, and you reach the hold.",
    missed: "You climb down. It's only a boulder, today.",
    echo: "Like on the boulder, when we were still being polite.",
  ),
  hers(
    :base_camp,
    :call(:tight),
    opening: "You change places. Near the top she slows down, and one of her knees starts to shake.",
    understood: "She hangs there, grinning. Her people are fishermen, and it shows in how she talks.",
    missed: "She'd wanted it tight. She slithers down the boulder, and looks at you thoughtfully.",
    echo: "Like that first day, when you landed me.",
  ),
  need(
    :base_camp,
    :tight,
    opening: "Your second go, on the steep side. Your boots begin to skate. You want that rope tight.",
    understood: "She leans back, and you dangle a yard above the grass, perfectly safe.",
    missed: "You land on your back in the grass. The cook applauds.",
    echo: "Like the day you held me a yard above the grass.",
  ),
  hers(
    :base_camp,
    lemon_tree,
    opening: "Supper. She turns a dried-out lemon over in her fingers, and doesn't cut it.",
    understood: "You see it: green leaves, white tiles, everyone washing at the sink until April.",
    missed: "She was only talking about home. She puts the lemon away.",
    echo: "Green leaves, white tiles.",
  ),
  Scene {
    stage: :base_camp,
    opening: "The light goes. She passes you the pot to scrape.",
    task: :home("And you? Tell me one thing you've left at home."),
  },
  Scene {
    stage: :base_camp,
    opening: "It's the last night with air to spare. Ropes, rests, weather, home: say anything.",
    task: :camp,
  },
]

const glacier: List<Scene> = [
  need(
    :glacier,
    :slack,
    opening: "A crevasse, blue all the way down. You can jump it, if the rope doesn't stop you short.",
    understood: "The rope runs free, and you land on the far side with room to spare.",
    missed: "You daren't jump on a short rope, and walk half a mile around.",
    echo: "Like at the crevasse, when you let me jump.",
  ),
  hers(
    :glacier,
    :call(:rest),
    opening: "An hour later, the rope behind you goes heavy.",
    understood: "She counts, gets ten, and seems pleased with the total.",
    missed: "She'd needed a rest. She takes it anyway, face down.",
    echo: "All ten, so far.",
  ),
  need(
    :glacier,
    :rest,
    opening: "Noon. The glacier is an oven, and your legs have begun to shake. You need to rest.",
    understood: "You sit back to back on your packs, and listen to the ice tick.",
    missed: "You plod on until your knees decide for you, and getting up takes a long time.",
    echo: "Like on the glacier, back to back, listening to the ice.",
  ),
  need(
    :glacier,
    :cold,
    opening: "The sun drops behind the ridge. In ten minutes your hands are too cold to close.",
    understood: "She holds your hands under her arms until they hurt again, which is good.",
    missed: "You stop to beat your hands on your thighs while the light drains away.",
    echo: "Like the evening you thawed my hands and never mentioned it.",
  ),
  hers(
    :glacier,
    :call(:storm),
    opening: "Ines has stopped, and is squinting up at the summit.",
    understood: "You sit out the hail under an ice ledge, sharing a biscuit.",
    missed: "She'd seen hail coming. It finds you both in the open.",
    echo: "Like the hail, and half a biscuit each.",
  ),
]

const camp_one: List<Scene> = [
  need(
    :camp_one,
    :storm,
    opening: "Ines is digging a ledge, with her back to the west. You can see a storm coming. She can't.",
    understood: "You get the last peg in as the first gust hits.",
    missed: "The first gust takes the tent bag to another country, and nearly the tent.",
    echo: "Like the night we got the last peg in.",
  ),
  need(
    :camp_one,
    :drink,
    opening: "Inside, your tongue is stuck to your teeth. The flask is on her side of the tent.",
    understood: "It tastes of smoke and old socks. She lets you finish it.",
    missed: "You suck an icicle, and wake up slow, with a headache.",
    echo: "Like in the tent, when you let me finish the tea.",
  ),
  need(
    :camp_one,
    :glad,
    opening: "You find that she's dried your socks in her own sleeping bag. You'd like to thank her.",
    understood: "She gets very busy with the stove.",
    missed: "The moment passes. You lie awake over it, and oversleep.",
    echo: "For the socks, and for everything after the socks.",
  ),
  hers(
    :camp_one,
    lemon_tree,
    opening: "Later, with the stove out, she speaks toward the roof.",
    understood: "For a moment the tent smells of it.",
    missed: "She was far away, at home, and now she's back. You both sleep badly.",
    echo: "I could smell it in the tent.",
  ),
  Scene {
    stage: :camp_one,
    opening: "The tent booms. Neither of you is going to sleep.",
    task: :home("What do you miss most, right now?"),
  },
  Scene {
    stage: :camp_one,
    opening: "There are hours until dawn, and this is the last camp with room for a new sentence.",
    task: :camp,
  },
]

const icefall: List<Scene> = [
  need(
    :icefall,
    :tight,
    opening: "You're on a ladder over nothing when its far end starts to slide. The rope hangs in a loop.",
    understood: "The rope snaps straight. The ladder goes, and you don't.",
    missed: "You go with the ladder, as far as the rope allows. It's a long climb out.",
    echo: "Like when the ladder went, and I didn't.",
  ),
  hers(
    :icefall,
    :call(:slack),
    opening: "She leads around a tower of ice, out of sight. Her voice comes back in pieces.",
    understood: "It slides away around the corner, and a whoop comes back.",
    missed: "She'd wanted slack. She has to climb all the way back to tell you so.",
    echo: "Like when I couldn't see you, and you knew anyway.",
  ),
  need(
    :icefall,
    :rest,
    opening: "Black spots swim over the snow. If you don't stop for a minute, you'll faint.",
    understood: "She stands between you and the drop until the spots clear.",
    missed: "You come round with snow in your mouth, and no idea how long it's been.",
    echo: "Like in the icefall, when you stood between me and the drop.",
  ),
  hers(
    :icefall,
    :call(:storm),
    opening: "She tugs the rope twice.",
    understood: "You watch the whiteout go by from a blue cave, like people in an aquarium.",
    missed: "She'd seen the weather turn. You're an hour finding the route again.",
    echo: "Like the blue cave.",
  ),
  need(
    :icefall,
    :cold,
    opening: "You drop a carabiner, and only know because you see it go. You can't feel your hands.",
    understood: "She pulls off her own mittens, still warm, and puts them on you.",
    missed: "Every knot takes you five tries for the rest of the day.",
    echo: "Like when you gave me your mittens, still warm.",
  ),
]

const high_camp: List<Scene> = [
  need(
    :high_camp,
    :drink,
    opening: "The tent is on a ledge the size of a door. Your throat is like paper, and she has the flask.",
    understood: "There are two mouthfuls left. You have one each.",
    missed: "You melt more snow instead, which takes half the night.",
    echo: "Like the last two mouthfuls, one each.",
  ),
  hers(
    :high_camp,
    :call(:cold),
    opening: "She's been trying to do up the same zip for some time.",
    understood: "It's your turn. You hold them until she swears, which is good.",
    missed: "Her hands were freezing. By the time you notice, they take hours to thaw.",
    echo: "Like the night you held my hands until I swore.",
  ),
  hers(
    :high_camp,
    lemon_tree,
    opening: "The sun goes down below you, small and yellow. She nods at it.",
    understood: "You laugh, and it costs you a dozen breaths. It's worth them.",
    missed: "She'd been thinking of home. She lies awake with it, and you both start late.",
    echo: "I saw one set, from High Camp, and you laughed.",
  ),
  Scene {
    stage: :high_camp,
    opening: "You lie side by side with your boots on. Tomorrow, every word that she has to check will cost you daylight.",
    task: :camp,
  },
]

const ridge: List<Scene> = [
  need(
    :ridge,
    :slack,
    opening: "There's a gap in the ridge, one long stride across. The rope is holding you back.",
    understood: "She gives you exactly one stride of rope.",
    missed: "You climb down into the gap and up the other side.",
    echo: "Like on the ridge, when you knew the length of my stride.",
  ),
  hers(
    :ridge,
    :call(:tight),
    opening: "She's ahead, on the crest. There's a soft thump, and she's suddenly a foot shorter.",
    understood: "The cornice drops away into the next country. She doesn't. You land her on the snow.",
    missed: "The cornice goes, and she goes with it, ten meters. The rope holds. Nobody moves for a while.",
    echo: "Like at the cornice, with a whole life on the line.",
  ),
  need(
    :ridge,
    :storm,
    opening: "A black squall is racing along the ridge behind her, and she hasn't seen it.",
    understood: "You both get behind a rock. It's over in five minutes, and the sky is rinsed clean.",
    missed: "It catches you in the open, and you lie flat until it's done with you.",
    echo: "Like behind that rock, with your shoulder against mine.",
  ),
]

const last_step: List<Scene> = [
  need(
    :last_step,
    :tight,
    opening: "Ten meters of rock, and Ines out of sight above. The hold in your hand is coming loose.",
    understood: "The hold falls for a very long time. You stay where you are.",
    missed: "You fall the length of the loose rope, and have to climb it all again.",
    echo: "Like just now, when one word was enough.",
  ),
  hers(
    :last_step,
    :call(:rest),
    opening: "Above the rock there's only a slope of snow, with sky on three sides. She turns her head.",
    understood: "It's twenty steps to the top, and you'll take them together.",
    missed: "She'd needed a rest. The rope pulls her onto her knees, and you go back for her.",
    echo: "Twenty steps from the top, and nobody went ahead.",
  ),
]

const summit = Scene {
  stage: :summit,
  opening: """
    Then there's no more up. The shadow of the mountain lies across two countries, and somewhere past
    the end of it is home. Ines pulls down her scarf and looks at you. It's a good time to say things.
    """,
  task: :summit,
}

pub const scenes: List<Scene> =
  base_camp + glacier + camp_one + icefall + high_camp + ridge + last_step + [summit]
