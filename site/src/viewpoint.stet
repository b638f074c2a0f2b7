// The part of the cave that the visitor is looking at.
import shading { Vec2 }
import extra/gestures { Motion }
import ./framing { Framing }

pub var framing = Framing()
pub live is_narrow = @framing.is_narrow()

pub fn resize(width: F64, height: F64) { @framing.resize(width, height) }

pub fn follow(motion: Motion) { @framing.follow(motion) }

pub fn zoom_about(place: Vec2, scale: F64) { @framing.zoom_about(place, scale) }

pub fn bring_into_view(place: Vec2) { @framing.bring_into_view(place) }
