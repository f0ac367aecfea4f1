import icons { Icon }
import ../rules/section { Section, is_file }

// What a section needs and provides. Names that its `rival` doesn't share stand out.
pub view Names(shown: Section, rival: Section? = none) {
  live (needed, provided) = (shown.needs_as_typed(), shown.provides_as_typed())
  live (ideas, files) =
    (@provided.filter(name => not is_file(name)), @provided.filter(name => is_file(name)))
  live in_rival = rival?.provides_as_typed() else @provided

  <dl class="names">
    <NameGroup label="Needs" names={@needed} common={rival?.needs_as_typed() else @needed}/>
    <NameGroup label="Teaches" names={@ideas} common={@in_rival}/>
    <NameGroup label="Makes" names={@files} common={@in_rival}/>
  </dl>
}

view NameGroup(label: Str, names: [Text], common: [Text]) {
  if not names.is_empty() {
    <div>
      <dt>{label}</dt>
      for at, name in names key at {
        <dd class="name" class.differs={not common.has(name)} class.file={is_file(name)}>
          if is_file(name) { <Icon name={icons.file}/> }
          {name}
        </dd>
      }
    </div>
  }
}
