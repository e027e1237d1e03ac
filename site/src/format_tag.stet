import ./rules/format { Format }

pub view FormatTag(format: Format) {
  <span class="format-tag curve-{format.curve.name}">
    "{format.curve.label} {format.depth.label} {format.alpha.short_label}"
  </span>
}
