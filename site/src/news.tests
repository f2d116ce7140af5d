import ./measures { Measure }

test "a report credits the work that saved the town, and names no other" (trouble: Trouble) {
  for saved_by in [none, some(trouble.comfort), some(trouble.step)] {
    story = report(Season { trouble, saved_by })
    expect Measure.all.all(measure => story.contains(measure.title) == (saved_by == measure))
  }
}

expect omen(Town {}, :rains) == "Without the Soil Beds or the Cistern, a household will leave."
expect omen(Town {}, :cough) == "Without the Infirmary, a household will leave."
expect omen(Town { works: [:nets] }, :tremor) == "The town is ready, thanks to the Rock Nets."

expect omen(Town { works: [:survey, :bridge, :tramway] }, :rains)
  == "Without the Soil Beds or the Cistern or a final step, a household will leave."
