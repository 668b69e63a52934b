// The route for the report on pockets. It picks the pockets and writes the reply, while
// appraisal.stet judges them.
import error
import json { Json }
import server/http { SignedIn }
import server/verbs { Verbs }
import ./appraisal { Appraised, Group, Verdict, Worth }
import ./choosing
import ./geometry { Spot }
import ./ground { Ground, Money, Tonnes }
import ./pockets { Pocket }
import ./requests
import ./surveys { Survey, Trap }
import ./totals { Figure, Totals }

pub fn add_routes(edit router: http.Router<Text>) {
  router.with(requests.whole_pit, group => group.read("GET /pits/:id/pockets", show_pockets))
}

const max_pockets = 2_000

type LeastTonnes = Tonnes where it >= 0
data PocketFilter is http.Query { min_tonnes: LeastTonnes = 0 }

// A pocket is known by its `top`.
data ShownPocket is Json { top: Spot, verdict: Verdict, alone: Worth, past_edge: Bool, trap: Trap? }
data ShownGroup is Json { pockets: List<Spot>, together: Worth, saving: Money? }
data Report is Json { pockets: List<ShownPocket>, groups: List<ShownGroup> }

fn show_pockets(
  caller: SignedIn<Text>,
  request: http.Request,
  id: Int,
  filter: PocketFilter,
) -> Report {
  survey = surveys.snapshot(caller, id)
  request.compute(() => report(survey, pockets_to_judge(survey.ground, filter.min_tonnes)))
}

fn pockets_to_judge(ground: Ground, min_tonnes: Tonnes) -> List<Pocket> {
  claim if succeeds {
    every pocket in result {
      pockets.is_pocket(ground, pocket.blocks) and weight(ground, pocket) >= min_tonnes.units
    }
  }

  // No ore is counted twice, and none is left out unless its pocket is too light.
  claim if succeeds {
    every j in 0..result.size {
      every i in 0..j {
        every at in result[i].blocks { not result[j].blocks.has(at) }
      }
    }
  }

  claim if succeeds {
    every at in 0..ground.blocks.size {
      if pockets.is_ore(ground, at) {
        any pocket: Pocket { accounts_for(ground, result, min_tonnes, pocket, at) }
      }
    }
  }

  ore = pockets.find(ground)
  listed = ore.all.filter(pocket => is_heavy_enough(ground, pocket, min_tonnes))
  prove every at in 0..ground.blocks.size {
    if ore.pocket_of[at] is some(index) {
      accounts_for(ground, listed, min_tonnes, ore.all[index], at)
    }
  }

  if listed.size > max_pockets {
    fail error.new(
      422,
      "{listed.size} pockets are more than the {max_pockets} that can be compared, so raise min_tonnes",
      code: "too_many_pockets",
    )
  }

  listed
}

// Whether the block at `at` is in this pocket, which is either listed or too light to be.
spec fn accounts_for(
  ground: Ground,
  listed: [Pocket],
  min_tonnes: Tonnes,
  pocket: Pocket,
  at: Int,
) -> Bool {
  pockets.is_pocket(ground, pocket.blocks)
    and pocket.blocks.has(at)
    and (listed.has(pocket) or weight(ground, pocket) < min_tonnes.units)
}

fn is_heavy_enough(ground: Ground, pocket: Pocket, min_tonnes: Tonnes) -> Bool {
  claim result == (weight(ground, pocket) >= min_tonnes.units)

  totals = Totals.of_indexes(ground, pocket.blocks)
  totals.ore.tonnes >= min_tonnes
}

spec fn weight(ground: Ground, pocket: Pocket) -> Int {
  pocket.blocks.sum(at => Figure { rock: :ore, measure: :tonnes }.at(ground, at))
}

fn report(survey: Survey, listed: [Pocket]) -> Report {
  claim result.pockets.size == listed.size
  claim every index in 0..listed.size { result.pockets[index].is_of(survey, listed[index]) }
  claim choosing.is_best(survey.ground, listed, result.pockets.map(shown => shown.verdict.pays()))
  claim every shown in result.groups {
    any group: Group {
      group.pays(survey.ground, listed) and shown.shows(group, result.pockets)
    }
  }

  claim every pocket in result.pockets {
    if pocket.verdict is :pays_together {
      any group in result.groups { group.pockets.has(pocket.top) }
    }
  }

  found = appraisal.appraise(survey.ground, listed)
  judged =
    List.filled_by(listed.size, index => show_pocket(survey, listed[index], found.pockets[index]))
  groups = found.groups.map(group => ShownGroup {
    pockets: group.members.map(member => judged[member].top),
    together: group.together,
    saving: group.saving,
  })

  Report { pockets: judged, groups }
}

fn show_pocket(survey: Survey, pocket: Pocket, found: Appraised) -> ShownPocket {
  claim result.verdict == found.verdict
  claim if found.is_of(survey.ground, pocket.blocks) { result.is_of(survey, pocket) }

  ShownPocket {
    top: pocket.top(survey.ground),
    verdict: found.verdict,
    alone: found.alone,
    past_edge: found.past_edge,
    trap: found.chain.map(chain => survey.trap(chain)),
  }
}

spec fn ShownPocket.is_of(self, survey: Survey, pocket: Pocket) -> Bool {
  survey.ground.blocks.get(pocket.blocks[0]) is some(first)
    and first.spot == @top
    and appraisal.is_judged(survey.ground, pocket.blocks, @verdict, @alone)
    and @past_edge == survey.ground.is_past_edge(at => survey.ground.takes(pocket.blocks, at))
    and (@trap is not none) == (@verdict is :trapped)
    and if @trap is some(trap) { trap.is_true(survey, pocket.blocks) }
}

spec fn ShownGroup.shows(self, group: Group, judged: [ShownPocket]) -> Bool {
  @together == group.together
    and @pockets.size == group.members.size
    and every i in 0..@pockets.size {
      judged.get(group.members[i]) is some(member)
        and member.top == @pockets[i]
        and member.verdict.pays()
    }
}
