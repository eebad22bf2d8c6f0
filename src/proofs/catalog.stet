// Why a search by position finds just the components that a feature needs by name.

part of catalog

// Whether `found` has the position of each of these names, in order.
spec fn are_positions(found: [Size], names: [Text], components: [Component]) -> Bool {
  found.size == names.size and every at, position in found {
    position < components.size and components[position].name == names[at]
  }
}

spec fn are_links(links: [List<Size>], components: [Component]) -> Bool {
  links.size <= components.size
    and every at, needs in links { are_positions(needs, components[at].needs, components) }
}

proof fn search_finds_needs(
  manifest: Manifest,
  feature: Int,
  direct: [Size],
  links: [List<Size>],
  found: [Size],
) {
  spec components = manifest.components

  require 0 <= feature < manifest.features.size

  spec names = manifest.features[feature].needs

  require components.all_distinct(component => component.name)
  require links.size == components.size, are_links(links, components)
  require are_positions(direct, names, components)
  require is_in_search_order(found, direct, links), is_closed(found, direct, links)

  claim has_named(found, names, components)
  claim every need in found { has_named(found, components[need].needs, components) }
  claim every component in 0..components.size {
    found.has(component) == rules.needs(manifest, feature, component)
  }

  pigeonhole_in_range(found, need => need, 0, components.size)
  prove every at, need in found { rules.leads_to(components, names, need, components.size) } by {
    found_is_needed(components, names, direct, links, found, at, components.size)
  }

  prove every component in 0..components.size {
    if rules.leads_to(components, names, component, components.size) { found.has(component) }
  } by {
    needed_is_found(components, names, direct, links, found, component, components.size)
  }
}

proof fn found_is_needed(
  components: [Component],
  names: [Text],
  direct: [Size],
  links: [List<Size>],
  found: [Size],
  at: Int,
  steps: Int,
) {
  require links.size == components.size, are_links(links, components)
  require are_positions(direct, names, components), is_in_search_order(found, direct, links)
  require 0 <= at < found.size, at <= steps
  decreases at
  claim rules.leads_to(components, names, found[at], steps)

  if found[..at].find_where(earlier => links[earlier].has(found[at])) is some(earlier) {
    found_is_needed(components, names, direct, links, found, earlier, steps - 1)
  }
}

proof fn needed_is_found(
  components: [Component],
  names: [Text],
  direct: [Size],
  links: [List<Size>],
  found: [Size],
  target: Int,
  steps: Int,
) {
  require components.all_distinct(component => component.name)
  require links.size == components.size, are_links(links, components)
  require are_positions(direct, names, components), is_closed(found, direct, links)
  require rules.leads_to(components, names, target, steps)
  decreases max(steps, 0)
  claim found.any(each => each == target)

  if steps > 0 {
    prove every at, other in components {
      if other.needs.has(components[target].name)
          and rules.leads_to(components, names, at, steps - 1) {
        found.any(each => each == target)
      }
    } by {
      needed_is_found(components, names, direct, links, found, at, steps - 1)
    }
  }
}
