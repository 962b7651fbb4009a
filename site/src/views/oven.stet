// What shows while a fresh cake is being baked.
pub view Oven() {
  <main class="oven">
    <svg viewBox="0 0 120 110" aria-hidden="true">
      <rect class="body" x="4" y="4" width="112" height="102" rx="12"/>
      <path class="knobs" d="M24 19h0M42 19h0M78 19h18"/>
      <rect class="window" x="16" y="34" width="88" height="60" rx="7"/>
      <rect class="batter" x="36" y="56" width="48" height="24" rx="9"/>
      <path class="tin" d="M32 72H88L84 88H36Z"/>
    </svg>
    <p role="status">"Your cake is in the oven…"</p>
  </main>
}
