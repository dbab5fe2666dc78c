.boat { transition: opacity 0.4s; }
.hull { fill: #f3e7cf; }
.mast { stroke: #f3e7cf; stroke-width: 1.2; }
.mainsail { fill: #fff; }
.sail { transition: scale 0.4s; }

/* A boat that's waiting furls its sails, and one that's resting lowers them. */
.waiting, .resting { opacity: 0.5; }
.waiting .sail { scale: 0.25 1; }
.resting .sail { scale: 1 0.3; }

.ripple { opacity: 0; }

@media (prefers-reduced-motion: no-preference) {
  .ripple { animation: ripple 0.6s ease-out; }
}

@keyframes ripple {
  from { opacity: 0.6; scale: 0.45; }
}
