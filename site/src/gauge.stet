// A packet as a glowing gauge. Its rings are, from the outside in, the seeds counted, the seeds
// likely alive, and the seeds promised. The bright part of the second is what would be left behind.
import ../../share/packet { Packet }

// `seeds` is the request to show, if there is one, and `ahead` is what's promised before it.
pub view Gauge(packet: Packet, ahead: Int, seeds: Int = 0) {
  live left = packet.left_after(ahead + seeds)
  live scale = max(packet.counted, packet.reserve)
  live reserve_angle = 270.0 * F64(packet.reserve) / F64(@scale)

  <figure class="gauge" data-depth={packet.depth(ahead + seeds).name}>
    <div class="dial">
      <svg viewBox="-100 -100 200 178" aria-hidden="true">
        // The rings start at the lower left, and sweep three quarters of the way round.
        <g transform="rotate(135)">
          for radius in [92, 77, 62] key radius {
            <Arc kind="track" radius={radius} to={@scale} scale={@scale}/>
          }
          <Arc kind="counted" radius={92} to={packet.counted} scale={@scale}/>
          <Arc kind="alive" radius={77} to={packet.alive()} scale={@scale}/>
          <Arc kind="left" radius={77} to={@left} scale={@scale}/>
          <Arc kind="promised" radius={62} to={packet.promised} scale={@scale}/>
          <Arc kind="asked" radius={62} from={ahead} to={ahead + seeds} scale={@scale}/>
          <line class="reserve" x1="68" x2="86" transform="rotate({@reserve_angle.to_fixed(1)})"/>
        </g>
      </svg>
      <p class="reading">
        <strong>{@left.with_commas()}</strong>
        <span>
          if seeds > 0 { "left alive after this" } else { "left alive after the promises" }
        </span>
      </p>
    </div>
    <dl>
      <Figure kind="counted" label="Counted" number={packet.counted}/>
      <Figure
        kind="alive"
        label="Likely alive, at {packet.germination.percent()}%"
        number={packet.alive()}
      />
      <Figure kind="promised" label="Promised" number={packet.promised}/>
      if seeds > 0 { <Figure kind="asked" label="This request" number={seeds}/> }
      <Figure kind="reserve" label="Reserve" number={packet.reserve}/>
    </dl>
  </figure>
}

// A ring is 360 units round, so its dashes are measured in degrees.
view Arc(kind: Literal, radius: Int, from: Int = 0, to: Int, scale: Int) {
  live start = 270.0 * F64(min(from, scale)) / F64(scale)
  live length = 270.0 * F64(min(to, scale)) / F64(scale) - @start

  <circle
    class="{kind} ring-{radius}"
    r={radius}
    pathLength="360"
    stroke-dasharray="{@length.to_fixed(1)} 720"
    stroke-dashoffset={(0.0 - @start).to_fixed(1)}
  />
}

view Figure(kind: Literal, label: Str, number: Int) {
  <div class={kind}><dt>{label}</dt><dd>{number.with_commas()}</dd></div>
}

// The living ring of the gauge, laid flat to fit in a table.
pub view Strip(packet: Packet) {
  live scale = F64(max(packet.counted, packet.reserve)) / 100.0
  live left = packet.left_after(packet.promised)

  <div
    class="strip"
    data-depth={packet.depth(packet.promised).name}
    role="img"
    aria-label="{@left} left alive, with a reserve of {packet.reserve}"
  >
    <span class="alive" style.width="{(F64(packet.alive()) / @scale).round_to(1)}%"></span>
    <span class="left" style.width="{(F64(@left) / @scale).round_to(1)}%"></span>
    <span class="reserve" style.left="{(F64(packet.reserve) / @scale).round_to(1)}%"></span>
  </div>
}
