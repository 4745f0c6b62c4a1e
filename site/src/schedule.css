.what[data-event] { color: var(--event); font-weight: 600 }
b { color: var(--vested); font-weight: 600 }

@media screen {
  .rows { max-height: 34rem }
}
