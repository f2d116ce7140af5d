import ./chairs { meddle, played }
import ./measures { Measure }
import ./samples { passing }
import ./town { town_after }
import ./troubles { almanac }

test "a report credits the work that saved the town, and names no other" (trouble: Trouble) {
  for saved_by in [none, some(trouble.comfort), some(trouble.step)] {
    story = report(Season { trouble, saved_by })
    expect Measure.all.all(measure => story.contains(measure.title) == (saved_by == measure))
  }
}

expect omen(Town {}, :rains) == "Without the Soil Beds or the Cistern, a household will leave."
expect omen(Town {}, :cough) == "Without the Infirmary, a household will leave."
expect omen(Town { works: [:nets] }, :tremor) == "The town is ready, thanks to the Rock Nets."

expect omen(Town { works: [:survey, :bridge, :tramway] }, :rains)
  == "Without the Soil Beds or the Cistern or a final step, a household will leave."

test "an omen comes true, whichever measure passes" (seed: u32) {
  history = played(seed, :seal, meddle).history
  for session, trouble in almanac(seed)[..history.size] {
    town = town_after(almanac(seed), history[..session])
    words = omen(town, trouble)
    for measure in town.docket(trouble) {
      is_named =
        words.contains(measure.title) or (measure.is_final() and words.contains("a final step"))
      is_threatened = words.contains("a household will leave") and not is_named
      later = town_after(almanac(seed), history[..session] + [passing([measure])])
      expect later.households() == town.households() - Int(is_threatened)
    }
  }
}
