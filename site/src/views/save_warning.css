.unsaved { position: sticky; top: 0; z-index: 10; flex: none; margin: 0; border-radius: 0; }
