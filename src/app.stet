// The state of the interface. This module knows nothing about the screen or the disk.
import ./form { Form }

pub data App { form: Form }

pub fn App.new() -> App { App { form: Form { name: "New product" } } }
