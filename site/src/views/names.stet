import icons { Icon }
import ../rules/section { Section, is_file }

// What a section needs and provides. Names that its `rival` doesn't share stand out.
pub view Names(shown: Section, rival: Section? = none) {
  live (ideas, files) =
    (shown.provides.filter(name => not is_file(name)), shown.provides.filter(name => is_file(name)))

  <dl class="names">
    <NameGroup label="Needs" names={shown.needs} common={rival?.needs else shown.needs}/>
    <NameGroup label="Teaches" names={@ideas} common={rival?.provides else shown.provides}/>
    <NameGroup label="Makes" names={@files} common={rival?.provides else shown.provides}/>
  </dl>
}

view NameGroup(label: Str, names: [Text], common: [Text]) {
  if not names.is_empty() {
    <div>
      <dt>{label}</dt>
      for at, name in names key at {
        <dd class="name" class.differs={not common.has(name)} class.file={is_file(name)}>
          if is_file(name) { <Icon name={icons.file}/> }
          {name}
        </dd>
      }
    </div>
  }
}
