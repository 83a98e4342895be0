/* Beside the stage, the notice lies over the foot of the notebook, clear of the desk's buttons. */
@media (min-width: 981px) { .notices { --toasts-inset: auto 18px 184px auto } }
