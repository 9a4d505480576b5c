.storefront { display: block; width: 70%; overflow: visible }
.wall, .door, .board, .stripe { stroke: #34333e; stroke-width: 1.2; stroke-linejoin: round }
.wall { fill: color-mix(in srgb, var(--shop) 16%, #fffdf6) }
.door, .stripe { fill: var(--shop) }
.stripe.pale, .board { fill: #fffdf6 }
.window { fill: #262636 }
.eyes { fill: #9ff5d2; transition: translate 300ms }
text { font: 700 13px var(--font-heading); fill: #262636; text-anchor: middle }

.shop-name { white-space: nowrap }
.shop-name::before {
  content: "";
  display: inline-block;
  width: .65em;
  height: .65em;
  margin-inline-end: .35em;
  border-radius: 50%;
  background: var(--shop);
}
