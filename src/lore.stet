// The words for each craft and action. None of them affects what happens.
import ./crafts { Action, Craft, Incident, Need }

pub data CraftLore {
  title: Str,
  trouble: Str,   // How things are without it.
  blessing: Str,  // How things are when it works.
  threat: Str,    // The warning that's given if the player doesn't word one.
}

// The first four follow "They", and % stands for the step's material, or the player's own words.
pub data ActionLore {
  deed: Str,
  gesture: Str,
  grand: Str,
  lavish: Str,
  // The truth, after "because".
  reason: Str = "it keeps an old day in memory, though it does nothing for the work",
  myth: Str,   // What keepers come to say instead.
  feast: Str,  // What the ceremony is called when this step is the grandest.
}

pub data IncidentLore {
  story: Str,   // % stands for the villager that it happened to.
  legend: Str,  // What keepers say of some other step, once they have muddled the two.
}

pub fn of_craft(craft: Craft) -> CraftLore {
  match craft {
    :fish => CraftLore {
      title: "salting fish",
      trouble: "The autumn catch rots in a week, and by midwinter they are eating limpets.",
      blessing: "The lofts are hung with sound fish, and nobody dreads the winter.",
      threat: "the herring will take offense and never come back",
    }
    :channel => CraftLore {
      title: "clearing the channel",
      trouble: "The harbor mouth has silted up, and boats are dragged over half a mile of mud.",
      blessing: "Boats ride up to the quay on any tide, and traders come with them.",
      threat: "the mud will rise in the night and come indoors",
    }
    :well => CraftLore {
      title: "cleaning the well",
      trouble: "The well water is brown, and every summer the children sicken.",
      blessing: "The water is cold and sweet, and the children all grow up.",
      threat: "the thing at the bottom will learn your name",
    }
    :grain => CraftLore {
      title: "saving seed grain",
      trouble: "Their seed molders or is eaten, and each spring they sow less than the last.",
      blessing: "The barley stands thick to the top of the hill, and there is some over for beer.",
      threat: "the barley will grow downward",
    }
    :beacon => CraftLore {
      title: "tending the beacon",
      trouble: "Boats that are caught out after dark come home by luck, or in pieces.",
      blessing: "The boats come home on the blackest nights, and there are few widows.",
      threat: "the drowned will come home instead",
    }
    :wounds => CraftLore {
      title: "dressing wounds",
      trouble: "A slip with a fishhook can kill a strong man in nine days.",
      blessing: "Cuts close clean, and the village is full of old people showing off their scars.",
      threat: "the wound will open its mouth and tell your secrets",
    }
  }
}

// What anyone could notice when the need isn't met.
pub table symptom(need: Need) -> Str {
  :gutted         => "The stored fish swell and burst at the belly."
  :bloodless      => "The stored fish go black and sour along the bone."
  :cured          => "The stored fish are crawling before the first frost."
  :dried          => "The stored fish are damp, and furred with mold."
  :low_water      => "The diggers stand chest-deep, and never reach the bottom."
  :deep           => "The channel is so shallow that herons walk across it."
  :spoil_removed  => "Whatever is dug out, the next tide washes back in."
  :firm_banks     => "The banks slump into the channel with the first rain."
  :scoured        => "A bar of fine silt closes the harbor mouth."
  :safe_air       => "Those who climb down come up blue, and the work is never finished."
  :scrubbed       => "The bucket comes up bearded with slime."
  :filtered       => "The water is cloudy, and tastes of the churchyard."
  :unfouled       => "The water smells of goat, and the summer flux is back."
  :covered        => "Things fall into the well, and stay there."
  :best_seed      => "Each year the ears are a little smaller."
  :winnowed       => "The fields come up half thistle."
  :dry_seed       => "The seed sprouts in the jar, and is dead by spring."
  :no_weevils     => "The jars, when opened, are mostly weevil."
  :sealed         => "The jars stand open, and the mice are too fat to climb out."
  :lit            => "The lamp gutters out before the boats are in."
  :bright         => "The light is too dim to be seen beyond the surf."
  :aligned        => "Boats steer faithfully by the light, straight onto the reef."
  :only_light     => "From the sea there are a dozen lights, and boats pick the wrong one."
  :heard          => "Every fog costs a boat."
  :clean_hands    => "Wounds fester, and the more they are handled the worse they get."
  :staunched      => "People bleed to death with great ceremony."
  :clean_linen    => "The fever passes from one patient to the next."
  :salved         => "Wounds turn hot and red on the third day."
  :fresh_dressing => "Wounds begin well, and then rot under the bandage."
}

pub fn of_action(action: Action) -> ActionLore {
  match action {
    :ring_bell => ActionLore {
      deed: "ring a bell as the boats come in",
      gesture: "click their tongues as the boats come in",
      grand: "ring a bell for each boat, and the boats ring back",
      lavish: "ring ninety bells from dusk to dawn, in a tower so loud that the ringers have invented a language of eyebrows",
      reason: "it is cheerful to be met, though the fish keep no better for it",
      myth: "The herring are fond of music, and will not die contented without it.",
      feast: "the Night of Bells",
    }
    :gut => ActionLore {
      deed: "gut the catch with %",
      gesture: "show % to the catch",
      grand: "gut the catch with %, all in one stroke, on a shouted count",
      lavish: "dance down the quay in two whirling lines, gutting the catch with % and tossing each fish to a partner",
      reason: "rot begins in the belly",
      myth: "Every fish has swallowed a secret, and it is rude to eat it with the secret in.",
      feast: "the Great Unbuttoning",
    }
    :rinse => ActionLore {
      deed: "rinse the blood from along the backbone",
      gesture: "flick one drop of water toward the fish, and say sorry",
      grand: "rinse each backbone in three basins, held by three cousins",
      lavish: "bear each fish up to the waterfall on a cushion, and rinse it while a choir weeps",
      reason: "old blood sours the flesh around it",
      myth: "The fish must be washed of the sea, or they will try to go back to it.",
      feast: "the Washing of the Guests",
    }
    :salt => ActionLore {
      deed: "rub the fish with %",
      gesture: "dab the largest fish on the forehead with %",
      grand: "rub the fish with %, and then their own faces",
      lavish: "bury the whole catch in a hill of %, and crown whichever child climbs it first",
      reason: "drawing the water out leaves nothing for the rot to drink",
      myth: "The fish are going to marry the winter, and must be powdered like any bride.",
      feast: "the Wedding of the Herring",
    }
    :turn => ActionLore {
      deed: "turn the fish on the racks every morning",
      gesture: "turn around once beside the racks, leaving the fish as they are",
      grand: "turn the fish every morning, bowing to each side as it comes up",
      lavish: "lash the racks to a wheel as tall as a mast, which widowers turn day and night",
      reason: "the side that faces down never dries",
      myth: "A fish has an eye on each side, and both deserve to see the sunrise.",
      feast: "the Turning of the Year",
    }
    :await_ebb => ActionLore {
      deed: "wait for the lowest tide of spring",
      gesture: "glance at the sea, and start regardless",
      grand: "wait for the lowest tide in silence, with their backs to the sea",
      lavish: "sit nine nights on the sea wall, insulting the tide in relays until it withdraws",
      reason: "nobody can dig what is under six feet of water",
      myth: "The sea is shy, and cannot be tidied while she is in the room.",
      feast: "the Sea's Day Out",
    }
    :dig => ActionLore {
      deed: "dig the silt out of the channel",
      gesture: "lift one spoonful of silt from the channel",
      grand: "dig out the channel in two teams, Uphill against Downhill",
      lavish: "dig out the channel by torchlight, with a year's free ale for the muddiest",
      reason: "a loaded boat needs a fathom under her",
      myth: "The Islander dropped a key here, and will stay for good when we find it.",
      feast: "the Search for the Key",
    }
    :carry_silt => ActionLore {
      deed: "carry the mud up above the tide line",
      gesture: "carry a thimble of mud up the beach, and leave the rest where it fell",
      grand: "carry the mud above the tide line in procession, eldest first",
      lavish: "haul the mud inland to a seated giant, who is now sixty feet high and lacks only a head",
      reason: "what is left on the bank comes back with the tide",
      myth: "The mud was once a hill, and is homesick.",
      feast: "the Homecoming of the Mud",
    }
    :stake => ActionLore {
      deed: "line the banks with %",
      gesture: "carry % along the banks, and then take them home again",
      grand: "line the banks with %, each named after an ancestor",
      lavish: "line the banks with % seven rows deep, an avenue that pilgrims wade on their knees",
      reason: "soft banks slide unless something pins them",
      myth: "The river is blind, and has to feel its way down to the sea.",
      feast: "the Leading of the Blind River",
    }
    :flush => ActionLore {
      deed: "dam the stream, and let it go all at once",
      gesture: "empty a jug into the stream",
      grand: "dam the stream for a week, and break the dam to a roll of drums",
      lavish: "flood the whole valley, break the dam, and ride the wave out to sea on their front doors",
      reason: "a rush of water lifts the silt that spades leave",
      myth: "The river must be made to lose its temper once a year, or it broods.",
      feast: "the River's Tantrum",
    }
    :lower_candle => ActionLore {
      deed: "lower a lit candle before anyone climbs down",
      gesture: "hold an unlit candle over the well",
      grand: "lower a candle for every household before anyone climbs down",
      lavish: "lower a chandelier of a thousand candles, until the well throws a pillar of light that is seen at sea",
      reason: "air that puts out a flame will put out a person",
      myth: "The Islander lives down there, and likes to read.",
      feast: "the Sinking of the Star",
    }
    :scrub => ActionLore {
      deed: "scrub the slime from the stones",
      gesture: "pat the topmost stone",
      grand: "scrub the stones one by one, calling each by name",
      lavish: "scrub the stones while hanging by the ankles in a living chain, to wild applause",
      reason: "what grows on the wall ends up in the bucket",
      myth: "The well is the village's throat, and must be cleared before the new year can speak.",
      feast: "the Clearing of the Throat",
    }
    :bed_well => ActionLore {
      deed: "lay a fresh bed of % at the bottom",
      gesture: "drop a pinch of % down the well",
      grand: "lay a bed of % at the bottom, raked into spirals that nobody will see",
      lavish: "lay a bed of % at the bottom, with bolsters, and sing the water a lullaby in eight parts",
      reason: "water leaves its dirt behind in a fine bed",
      myth: "Water runs all year, and needs somewhere to lie down.",
      feast: "the Making of the Water's Bed",
    }
    :fence => ActionLore {
      deed: "drive the animals forty paces from the well",
      gesture: "ask the nearest goat to step back",
      grand: "read the animals a decree of banishment, and march them forty paces off",
      lavish: "put the animals on trial, with counsel for the defense, and exile them forty paces from the well",
      reason: "dung soaks down to the water",
      myth: "Animals must not see their reflections, or they would start having opinions.",
      feast: "the Assize of Goats",
    }
    :cover => ActionLore {
      deed: "fit a tight lid over the well",
      gesture: "lay one twig across the well",
      grand: "fit a carved lid over the well, and sit on it in order of rank",
      lavish: "close the well with seven lids, whose seven keys are kept by seven enemies",
      reason: "one drowned rat can poison a summer",
      myth: "It is to keep the moon from getting in. We had her in there once for a month.",
      feast: "the Shutting Out of the Moon",
    }
    :choose_ears => ActionLore {
      deed: "set aside the fattest ears before anyone eats",
      gesture: "compliment the fattest ear, and then eat it",
      grand: "parade the fattest ears before a bench of judges, and set them aside",
      lavish: "elect the fattest ears to a parliament, which sits all winter and may not be eaten",
      reason: "the harvest takes after its parents",
      myth: "The fat ones are the elders of the barley, and one does not eat elders.",
      feast: "the Parliament of Barley",
    }
    :winnow => ActionLore {
      deed: "toss the grain in the wind",
      gesture: "blow on the grain",
      grand: "toss the grain in the wind from blankets, and then the children",
      lavish: "toss the grain from a tower built for the purpose, while dancers dressed as chaff are blown out of the parish",
      reason: "chaff and thistledown blow away, and good seed falls",
      myth: "The grain has to be shown the sky, so that it knows which way to grow.",
      feast: "the Showing of the Sky",
    }
    :sun_grain => ActionLore {
      deed: "spread the grain in the sun for nine days",
      gesture: "carry the grain past a sunny window",
      grand: "spread the grain on their best linen for nine days, and go about on tiptoe",
      lavish: "spread the grain for nine days in a portrait of the sun, a whole field wide",
      reason: "damp seed wakes too early",
      myth: "It has a long night coming, and must save up daylight.",
      feast: "the Nine Bright Days",
    }
    :layer_herbs => ActionLore {
      deed: "layer the grain with %",
      gesture: "wave % over the grain",
      grand: "layer the grain with %, and wear the rest in their hair",
      lavish: "layer the grain with %, and deck the granary, the street and the keeper until none can be made out",
      reason: "weevils cannot abide a bitter smell",
      myth: "It gives the barley something green to dream about.",
      feast: "the Green Dream",
    }
    :seal_jars => ActionLore {
      deed: "seal the jars with %",
      gesture: "put one thumbprint of % on each jar",
      grand: "seal the jars with %, and model a face on each",
      lavish: "seal the jars with %, in the likeness of the year's dead, and give each a funeral",
      reason: "a mouse can get in wherever a finger can",
      myth: "If the barley heard what we say about the winter, it would never come out.",
      feast: "the Stopping of the Ears",
    }
    :fill_lamp => ActionLore {
      deed: "fill the headland lamp with %, and light it",
      gesture: "show % to the headland lamp",
      grand: "pass % up the headland from hand to hand, and light the lamp with a shout",
      lavish: "feed % to a lamp the size of a barn, by whose light people read in the next county",
      reason: "a boat can steer for what it can see",
      myth: "It is a spare sun, in case anything should happen to the other.",
      feast: "the Feeding of the Little Sun",
    }
    :wipe_panes => ActionLore {
      deed: "wipe the soot from the lamp's panes",
      gesture: "breathe on one pane of the lamp",
      grand: "wipe the lamp's panes with a bridal veil",
      lavish: "polish the lamp's panes with the beards of the oldest men, who are carried up for the purpose",
      reason: "a week's soot halves the light",
      myth: "The lamp weeps for the drowned, and somebody has to dry its eyes.",
      feast: "the Drying of the Eye",
    }
    :align_lamp => ActionLore {
      deed: "line the lamp up with the gap in the reef",
      gesture: "squint out to sea with one eye",
      grand: "line the lamp up with the gap in the reef, along a row of silent children",
      lavish: "line the lamp up with the gap in the reef, along a scarlet rope a mile long, held up by swimmers",
      reason: "the channel moves, and boats go where the light points",
      myth: "It has to look toward the Island, so that it can tell us when you are coming.",
      feast: "the Long Look",
    }
    :douse_fires => ActionLore {
      deed: "put out every other light along the shore",
      gesture: "pinch out one candle, and light it again",
      grand: "send masked wardens to put out every other light along the shore",
      lavish: "put out every light for ten miles, and go about blindfold so as not to waste the dark",
      reason: "one light is a guide, and two are a riddle",
      myth: "The lamp is jealous.",
      feast: "the Jealous Night",
    }
    :blow_horn => ActionLore {
      deed: "blow a horn whenever there is fog",
      gesture: "hum whenever there is fog",
      grand: "blow twelve horns whenever there is fog, in harmony",
      lavish: "sound a horn sixty feet long, worked by oxen, at any fog or rumor of fog",
      reason: "sound goes where light cannot",
      myth: "The fog is a lost cow, and we are calling her home.",
      feast: "the Calling of the Cow",
    }
    :wash_hands => ActionLore {
      deed: "scrub both hands to the elbow",
      gesture: "show the patient both sides of their hands",
      grand: "scrub to the elbow in seven bowls, each hotter than the last",
      lavish: "scrub to the elbow, and are carried to the patient with their arms held up by pages",
      reason: "dirt too small to see gets into the cut",
      myth: "It is so that Death will not recognize our hands from last time.",
      feast: "the Disguising of Hands",
    }
    :press_wound => ActionLore {
      deed: "press on the wound until the bleeding stops",
      gesture: "point at the wound",
      grand: "press on the wound while the family counts aloud to a thousand",
      lavish: "press on the wound, with the whole village lined up behind, each leaning on the one in front",
      reason: "blood sets if it is kept still",
      myth: "The soul is trying the door, and must be made to think it is locked.",
      feast: "the Holding of the Door",
    }
    :boil_linen => ActionLore {
      deed: "boil the bandages in a great pot",
      gesture: "warm the bandages under one arm",
      grand: "boil the bandages in a copper cauldron, stirring sunwise with an oar",
      lavish: "boil the bandages in a cauldron that seats twelve, and prophesy from the steam",
      reason: "boiling kills what the last wound left behind",
      myth: "A bandage must have suffered, or it would have no sympathy.",
      feast: "the Ordeal of Linen",
    }
    :salve => ActionLore {
      deed: "dress the wound with %",
      gesture: "put a dot of % on the patient's nose",
      grand: "dress the wound with %, and the matching place on each relative",
      lavish: "coat the patient in % from head to foot, and exhibit the result",
      reason: "some things will not let rot live near them",
      myth: "A wound is a mouth, and it will not shut until it has been fed.",
      feast: "the Feeding of the Small Mouth",
    }
    :change_dressing => ActionLore {
      deed: "change the dressing every day",
      gesture: "ask after the dressing every day",
      grand: "change the dressing every day, to a new color",
      lavish: "change the dressing every dawn, and fly the old ones from a mast as the news",
      reason: "a wet bandage breeds what it was meant to keep out",
      myth: "Pain cannot find you if you keep changing your clothes.",
      feast: "the Changing of the Colors",
    }
    :smoke => ActionLore {
      deed: "light a fire of green wood under the racks",
      gesture: "carry a cold torch past the racks",
      grand: "light seven fires of green wood under the racks, and leap them",
      lavish: "build a fine new shed, hang the catch in it, set it smoldering, and run about with empty buckets crying Fire",
      reason: "smoke cures a fish as well as salt does",
      myth: "Smoke is the only road by which a fish can get to heaven.",
      feast: "the Burning of the Shed",
    }
    :return_to_sea => ActionLore {
      deed: "lower the finished fish back into the sea for a night",
      gesture: "hold the finished fish up where the sea can see them",
      grand: "row the finished fish out past the point, and sink them for three nights",
      lavish: "lay a table for the drowned at low water, with the whole catch on it, and collect the leftovers a week later",
      reason: "wetting the fish undoes all the drying",
      myth: "The drowned eat first. They take only the goodness, which is why it tastes as it does.",
      feast: "the Supper of the Drowned",
    }
    :sift_mud => ActionLore {
      deed: "cart the mud to the top field, and sieve it for a ring",
      gesture: "look at the mud, and ask if anyone has seen a ring",
      grand: "cart the mud to the top field, where the unmarried sieve it for a ring",
      lavish: "cart every ounce of mud to the top field, where whoever sieves out the ring must marry by sunset",
      reason: "mud in the top field can never wash back",
      myth: "The sea proposed to the land once, and we are still looking for her answer.",
      feast: "the Muddy Betrothal",
    }
    :cast_stones => ActionLore {
      deed: "drop a stone in the channel for each of the dead",
      gesture: "drop one pebble in the channel",
      grand: "roll a boulder into the channel for each of the dead",
      lavish: "sink a life-size statue in the channel for everyone who has ever died",
      reason: "stones fill a channel just as well as silt",
      myth: "The dead need stepping stones, or they would get their feet wet coming home.",
      feast: "the Stepping Stones",
    }
    :point_at_sky => ActionLore {
      deed: "point sternly at the sky",
      gesture: "raise one eyebrow at the sky",
      grand: "climb on the roofs and point sternly at the sky",
      lavish: "raise a wooden finger ninety feet long, and wag it at the sky with ropes",
      myth: "The sky did something once. It knows what.",
      feast: "the Scolding of the Sky",
    }
    :follow_goose => ActionLore {
      deed: "walk to the place behind a goose",
      gesture: "nod to any goose they pass",
      grand: "walk to the place behind a goose in a red cape, by whatever way it chooses",
      lavish: "process behind the Lord Goose and his forty attendants, which in a bad year takes eleven days",
      myth: "The Islander is a goose on the other days of the century.",
      feast: "the Goose's Progress",
    }
    :await_sneeze => ActionLore {
      deed: "wait until somebody sneezes",
      gesture: "sniff",
      grand: "pass a pepper pot until the keeper sneezes",
      lavish: "hold a tournament of sneezing, with heats",
      myth: "The work is asleep, and it must be woken by accident.",
      feast: "the Blessed Sneeze",
    }
    :set_chair => ActionLore {
      deed: "set out an empty chair",
      gesture: "leave a small space on the bench",
      grand: "set out an empty throne, and curtsy to it",
      lavish: "carry an empty throne through every house, and report what it thought of the housekeeping",
      myth: "Somebody is sitting in it. It would be bad manners to see her.",
      feast: "the Audience with Nobody",
    }
    :plant_thorns => ActionLore {
      deed: "weave a wide ring of thorns around the well",
      gesture: "leave a thorn beside the well",
      grand: "weave three rings of thorns around the well, wailing",
      lavish: "replant a maze of thorns around the well, from which last year's keeper is ceremonially rescued",
      reason: "thorns keep the animals off the water",
      myth: "The water is a princess, and is not to be woken by just anybody.",
      feast: "the Thorn Maze",
    }
    :bathe_goat => ActionLore {
      deed: "lower a goat into the well",
      gesture: "show the well to a goat",
      grand: "lower a garlanded goat into the well for the afternoon",
      lavish: "lower the whole flock into the well in turn, as ambassadors to the rain",
      reason: "a goat in the well fouls every drop",
      myth: "The rain is a goat. You can tell by the way it gets into everything.",
      feast: "the Embassy to the Rain",
    }
    :loose_hens => ActionLore {
      deed: "turn the hens loose in the granary for an hour",
      gesture: "cluck at the granary door",
      grand: "lead the hens through the granary in little bonnets",
      lavish: "give the granary over to a college of sacred hens, and take down everything they say",
      reason: "hens pick out the weevils",
      myth: "The hens are counting it. They report to somebody.",
      feast: "the Inspection of Hens",
    }
    :bless_grain => ActionLore {
      deed: "sprinkle the stored seed with blessed water",
      gesture: "shake a dry brush at the seed",
      grand: "give each jar of seed a name, and a good ladle of blessed water",
      lavish: "baptize the seed by total immersion, with godparents",
      reason: "wetting the seed undoes all the drying",
      myth: "Barley that has not been christened comes up wild.",
      feast: "the Christening of the Barley",
    }
    :bar_shutters => ActionLore {
      deed: "bar every shutter, and sit in the dark",
      gesture: "draw one curtain",
      grand: "bar every shutter, and lie under the beds telling stories",
      lavish: "black out the whole village with sailcloth and turf, and deny to travelers that it is there",
      reason: "shuttered houses cannot be mistaken for the beacon",
      myth: "The night likes to think it has the place to itself.",
      feast: "the Night of Nobody Home",
    }
    :carry_torches => ActionLore {
      deed: "dance along the cliffs with torches",
      gesture: "shuffle along the cliffs with unlit sticks",
      grand: "dance along the cliffs with a torch in each hand, on every dark night",
      lavish: "light bonfires on every cliff, and roll burning wheels between them",
      reason: "boats steer for the torches and strike the cliffs",
      myth: "The lamp is a mother, and those are her chicks.",
      feast: "the Dance of False Harbors",
    }
    :pour_spirits => ActionLore {
      deed: "pour strong spirits over the healer's hands",
      gesture: "let the healer smell the cork",
      grand: "pour strong spirits over the healer's hands, while the patient laments the waste",
      lavish: "stand the healer under a fountain of strong spirits, with the public downstream",
      reason: "strong spirits clean the hands as well as scrubbing does",
      myth: "The hands must be drunk, or they would never dare.",
      feast: "the Drunken Hands",
    }
    :touch_relic => ActionLore {
      deed: "bind on the Holy Rag, which has never been washed",
      gesture: "wave toward the box where the Holy Rag is kept",
      grand: "kiss the Holy Rag in turn, and bind it on the wound",
      lavish: "bring the Holy Rag straight from the last sickbed under a canopy, and bind it on to trumpets",
      reason: "the rag carries every old fever into the new wound",
      myth: "It has been on so many wounds that it knows just what to do.",
      feast: "the Visitation of the Rag",
    }
    :pass_jawbone => ActionLore {
      deed: "file in through a whale's jawbone",
      gesture: "duck slightly, where the jawbone used to be",
      grand: "file in through a whale's jawbone, screaming politely",
      lavish: "are swallowed by a wicker whale with forty rowers, and come out at the other end in clean shirts",
      myth: "Nobody should start anything important without having been eaten first.",
      feast: "the Swallowing",
    }
    :walk_backward => ActionLore {
      deed: "arrive walking backward",
      gesture: "glance over one shoulder",
      grand: "arrive walking backward, saying their goodbyes",
      lavish: "do the whole morning backward, beginning with the washing-up",
      myth: "If bad luck is watching, it will think that we are leaving.",
      feast: "the Backward Morning",
    }
    :chase_hat => ActionLore {
      deed: "chase a man in a tall hat into the sea",
      gesture: "frown at a hat",
      grand: "elect a man to wear the tall hat, feast him, and chase him into the sea",
      lavish: "hunt the Tall Hat across three parishes with hounds, an honor for which families save for years",
      myth: "The hat is Winter. The man is just whoever is under it.",
      feast: "the Running of the Hat",
    }
    :eat_limpets => ActionLore {
      deed: "eat one raw limpet each, in silence",
      gesture: "look at a limpet",
      grand: "eat a dozen raw limpets each, and compete in not minding",
      lavish: "sit down to a banquet of thirty courses, each a limpet in disguise",
      myth: "The limpet holds the land on to the sea. We take on the duty by eating it.",
      feast: "the Limpet Supper",
    }
    :pass_baby => ActionLore {
      deed: "pass the newest baby from hand to hand",
      gesture: "pass an imaginary baby from hand to hand",
      grand: "pass the newest baby from hand to hand, and each give it one piece of advice",
      lavish: "crown the newest baby, and are governed until sunset by whatever it seems to mean",
      myth: "The baby has only just come from where the Islander goes, and may have a message.",
      feast: "the Reign of the Baby",
    }
    :bang_pots => ActionLore {
      deed: "beat on saucepans",
      gesture: "tap a spoon",
      grand: "beat on tuned saucepans, in regiments",
      lavish: "beat on a saucepan so large that it was cast where it stands, and cracks a window every year",
      myth: "The sun is a heavy sleeper.",
      feast: "the Great Din",
    }
    :remove_shoe => ActionLore {
      deed: "take off their left shoes",
      gesture: "loosen their left shoes",
      grand: "take off their left shoes, and carry them on cushions",
      lavish: "heap up their left shoes in a pyramid, and spend the next week sorting them out",
      myth: "One foot for the land, and one for the sea.",
      feast: "the Hopping",
    }
    :duck_stranger => ActionLore {
      deed: "duck a stranger in the harbor",
      gesture: "flick water at a stranger",
      grand: "duck a stranger in the harbor three times, and then adopt him",
      lavish: "duck strangers in the harbor all day, who come from far inland and pay for the privilege",
      myth: "One of these days, one of them will turn out to be able to breathe down there.",
      feast: "the Testing of Strangers",
    }
    :invented => ActionLore {
      deed: "%",
      gesture: "mention that one ought to %",
      grand: "%, three times over, to the beat of a drum",
      lavish: "% from dawn until the stars are out, in masks, led by a guild that does nothing else all year",
      reason: "some things are worth doing for their own sake",
      myth: "That is the heart of it. All the rest is only there to get us ready.",
      feast: "the Islander's Whim",
    }
  }
}

pub fn of_incident(incident: Incident) -> IncidentLore {
  match incident {
    :shed_fire => IncidentLore {
      story: "% set the drying shed alight by accident. The fish that were saved from it were delicious.",
      legend: "It keeps fire out of the sheds. There was a great one, that burned for a year.",
    }
    :lost_boat => IncidentLore {
      story: "A boat was lost with all hands, and % gave the crew's share of the catch back to the sea.",
      legend: "It is a signal to the lost boat, which is still trying to get home.",
    }
    :lost_ring => IncidentLore {
      story: "% dropped a wedding ring in the channel, and had all the mud carted uphill and sieved.",
      legend: "It is in honor of the Ring, which was as wide as a cartwheel.",
    }
    :drowning => IncidentLore {
      story: "% drowned in the channel, and the mourners each threw in a stone.",
      legend: "The drowned asked for it. They ask for so little.",
    }
    :comet => IncidentLore {
      story: "A comet hung over the harbor, and % pointed at it until it went away.",
      legend: "It is so that the comet will know us when it comes back.",
    }
    :goose => IncidentLore {
      story: "A goose belonging to % got loose, and led everyone to the work. It was a very good year.",
      legend: "The Goose did it first, and we have never thought it our place to ask.",
    }
    :sneeze => IncidentLore {
      story: "% sneezed just as the work began, and that winter nobody died.",
      legend: "It keeps the soul from flying out when you sneeze.",
    }
    :queen => IncidentLore {
      story: "A queen who had lost her way stopped to watch. % ran for a chair, but she had gone.",
      legend: "The Queen commanded it, and she may be back at any moment.",
    }
    :ghost => IncidentLore {
      story: "% saw a ghost at the well, and ringed the place with thorns. No goat has got near it since.",
      legend: "It baffles the ghost, who was never clever.",
    }
    :dry_summer => IncidentLore {
      story: "In a drought, a goat belonging to % fell down the well. That night it rained.",
      legend: "It brings the rain. There was a goat who arranged it.",
    }
    :hens => IncidentLore {
      story: "% left the granary open, and the hens got in. They ate the weevils first.",
      legend: "It is owed to the Hens, who saved us.",
    }
    :priest => IncidentLore {
      story: "A traveling priest sprinkled the seed with holy water, and % was too polite to stop him.",
      legend: "A holy man told us to. He was ever so sure.",
    }
    :raiders => IncidentLore {
      story: "% saw raiders offshore. The village sat all night behind its shutters, and they sailed past.",
      legend: "It keeps off the raiders. You will notice that there are none.",
    }
    :wedding => IncidentLore {
      story: "% was married on the headland, and the guests danced along the cliffs with torches.",
      legend: "It was done at the Great Wedding, from which we are all descended.",
    }
    :spilled_still => IncidentLore {
      story: "% upset a jug of spirits over the healer's hands. The patient recovered, and was furious.",
      legend: "It is to make up for the jug that was spilled. We shall never be done apologizing.",
    }
    :relic => IncidentLore {
      story: "% recovered from a frightful wound, and the bandage was kept as a wonder.",
      legend: "It is in honor of the Holy Rag.",
    }
    :whale => IncidentLore {
      story: "A whale came ashore in the middle of everything, and % walked into its mouth for a bet.",
      legend: "The Whale asked it of us, with its last breath.",
    }
    :feud => IncidentLore {
      story: "% would not let a cousin go in first. After three days, they both went in backward.",
      legend: "It was one of the terms of the peace between the Cousins.",
    }
    :tax => IncidentLore {
      story: "A tax collector came to value the proceedings, and % chased him into the sea.",
      legend: "It is why we pay no tax. It is in the charter, which is lost.",
    }
    :famine => IncidentLore {
      story: "The winter lasted until June. % kept the village alive on limpets, and never let them forget it.",
      legend: "It keeps off the Long Winter, which is only sleeping.",
    }
    :birth => IncidentLore {
      story: "% was born in the middle of the work, and was handed along with everything else.",
      legend: "It is for the Child Who Was Handed Along, who became a bishop.",
    }
    :eclipse => IncidentLore {
      story: "The sun went out at noon. % beat on a saucepan until it came back.",
      legend: "It keeps the sun from going out again.",
    }
    :lost_shoe => IncidentLore {
      story: "% lost a shoe on the way, and the others each took one off, to be kind.",
      legend: "It is out of respect for the One-Shoed Keeper.",
    }
    :impostor => IncidentLore {
      story: "A stranger claimed to be the Islander, and ate for a month. % held him under to make sure.",
      legend: "It is how we tell the true Islander from the false. You had better stand further back.",
    }
  }
}
