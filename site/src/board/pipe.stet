// A length of wire. Its color is the curve, its width the depth, and its core the alpha convention.
import ../rules/format { Alpha, Curve, Depth, Format }

pub view Pipe(path: Str, format: Format) {
  <g class="pipe curve-{format.curve.name} depth-{format.depth.name} alpha-{format.alpha.name}">
    <path class="grip" d={path}/>
    <path class="wall" d={path}/>
    <path class="core" d={path}/>
  </g>
}

pub view Legend() {
  <div class="legend" role="group" aria-label="What a wire's look means">
    <div>
      for curve in Curve.all {
        <Sample label={curve.label} format={Format(curve, :eight, :opaque)}/>
      }
    </div>
    <div class="colorless">
      for alpha in Alpha.all {
        <Sample label={alpha.label} format={Format(:linear, :ten, alpha)}/>
      }
    </div>
    <div class="colorless">
      for depth in Depth.all {
        <Sample label={depth.label} format={Format(:linear, depth, :opaque)}/>
      }
    </div>
  </div>
}

view Sample(label: Str, format: Format) {
  <span>
    <svg width="20" height="12" aria-hidden="true"><Pipe path="M 0 6 H 20" format={format}/></svg>
    {label}
  </span>
}
