// A card about the ant that the viewer is following.
import icons { Icon }
import ../colony/ant { Ant }
import ../colony/caste { Caste }
import ../rules/drops { Drops, Dye }
import ../rules/memory { Memory }
import ./report { Followed, Story }
import ./stage { ask }

pub view AntCard(followed: Followed) {
  (ant, belly) = (followed.ant, followed.belly)

  <section class="panel ant-card" aria-label="The ant you're following">
    <header>
      <h2>{ant.caste.label}</h2>
      <button class="ghost icon small" aria-label="Stop following" on.click={ask(:let_go)}>
        <Icon name={icons.x}/>
      </button>
    </header>
    <p class="doing">{doing(ant)}</p>
    <div class="gauge" aria-hidden="true">
      for dye in Dye.all {
        <span
          class="dye-{dye.name}"
          style.width="{belly.count(dye) * 100 / ant.caste.capacity}%"
        ></span>
      }
    </div>
    <p class="holding muted">{holding(belly, ant.caste.capacity)}</p>
    if followed.marked is some(count) {
      <p class="marked">{count.with_noun("marked drop", "marked drops")}</p>
    }
    if ant.errand == :unloading and ant.body.chamber is not none { <Decision memory={ant.memory}/> }
    if followed.story is some(story) { <DropStory story={story}/> }
  </section>
}

// All that a forager knows about the colony's hunger.
view Decision(memory: Memory) {
  <h3>"Drops taken at her last meetings"</h3>
  <ol class="meetings">
    for k, meeting in memory.unloaded key k {
      if meeting is some(drops) {
        <li class.eager={drops >= 8}>"{drops}"</li>
      } else {
        <li class="muted">"–"</li>
      }
    }
  </ol>
  <p class="decision">{decision(memory)}</p>
}

// Her next meeting may change her mind, so this promises nothing.
fn decision(memory: Memory) -> Text {
  if memory.unloaded.all(drops => drops is none) { return "No meetings to go by yet." }
  load = memory.leaving_load()
  if load == 0 {
    "So far, her meetings tell her to stay in until she's empty."
  } else {
    "So far, her meetings tell her to go out when she's down to {load.with_noun("drop", "drops")}."
  }
}

view DropStory(story: Story) {
  <div class="story">
    <p role="status"><span class="drop dye-{story.dye.name}"></span>{headline(story)}</p>
    <p class="mouths muted">{last_mouths(story.mouths)}</p>
    if story.is_digested {
      <button class="small" on.click={ask(:follow_drop)}>"Follow another"</button>
    }
  </div>
}

fn headline(story: Story) -> Text {
  mouths = story.mouths.size.with_noun("mouth", "mouths")
  if story.is_digested {
    "Digested after {mouths}"
  } else {
    "One {story.dye.name} drop, {mouths} so far"
  }
}

fn last_mouths(mouths: [Caste]) -> Text {
  skipped = max(mouths.size - 8, 0)
  (if skipped > 0 { "… → " } else { "" }) + mouths[skipped..].map(caste => caste.label).join(" → ")
}

fn doing(ant: Ant) -> Str {
  if ant.is_meeting {
    "Mouth to mouth"
  } else if ant.errand == :unloading and ant.body.chamber is none {
    "Carrying her load home"
  } else if ant.errand == :searching and ant.body.chamber is not none {
    "Going out again"
  } else {
    ant.errand.label
  }
}

fn holding(belly: Drops, capacity: Int) -> Text {
  dyes = Dye.all.filter(dye => belly.count(dye) > 0).map(dye => "{belly.count(dye)} {dye.name}")
  if dyes.is_empty() { return "Empty, with room for {capacity} drops" }
  "{belly.total()} of {capacity} drops: {dyes.join(", ")}"
}

expect holding(Drops { rose: 3, blue: 4 }, 12) == "7 of 12 drops: 3 rose, 4 blue"
expect holding(Drops {}, 36) == "Empty, with room for 36 drops"

expect headline(Story { dye: :rose, mouths: [:forager], is_digested: false })
  == "One rose drop, 1 mouth so far"

expect headline(Story { dye: :rose, mouths: [:forager, :larva], is_digested: true })
  == "Digested after 2 mouths"

expect last_mouths([:forager, :porter, :jar]) == "Forager → Porter → Living jar"
expect last_mouths(List.filled(9, Caste.worker)).starts_with("… → Worker")
